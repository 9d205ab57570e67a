import server/scenarios { count_files_containing, wait, write_file }
import ./main
import ./scenes { example_trace, send_files, sign_up }

with scenarios

test "a file that a crash left is swept away, but not at once" {
  scenarios.run(main.main, () => {
    _ = send_files(sign_up("ann"))
    write_file("data/spool/red.0.trace", "orphan")
    wait(3m)
    expect count_files_containing("orphan") == 1
    wait(2m)
    expect count_files_containing("orphan") == 0
  })
}

test "uploading and deleting over and over doesn't fill the disk" {
  scenarios.run(main.main, () => {
    ann = sign_up("ann")
    for _ in 0..20 {
      expect ann.delete("/audits/{send_files(ann).text_at("id")}").status() == 204
    }

    wait(10s)
    expect count_files_containing(example_trace) == 0
  })
}
