import server/scenarios { count_files_containing, wait, write_file }
import ./main
import ./scenes { send_files, sign_up }

with scenarios

test "a file that a crash left is swept away, but not at once" {
  scenarios.run(main.main, () => {
    _ = send_files(sign_up("ann"))
    write_file("data/spool/red.0.trace", "orphan")
    wait(3m)
    expect count_files_containing("orphan") == 1
    wait(2m)
    expect count_files_containing("orphan") == 0
  })
}
