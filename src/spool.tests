import server/scenarios { count_files_containing, kill, start, wait, write_file }
import ./main
import ./scenes { ended, example_trace, send_files, sign_up }

with scenarios

test "a file that a crash left is swept away, but not at once" {
  scenarios.run(main.main, () => {
    _ = send_files(sign_up("ann"))
    write_file("data/spool/red.0.trace", "orphan")
    wait(3m)
    expect count_files_containing("orphan") == 1
    wait(2m)
    expect count_files_containing("orphan") == 0
  })
}

test "uploading and deleting over and over doesn't fill the disk" {
  scenarios.run(main.main, () => {
    ann = sign_up("ann")
    for _ in 0..20 {
      expect ann.delete("/audits/{send_files(ann).text_at("id")}").status() == 204
    }

    wait(10s)
    expect count_files_containing(example_trace) == 0
  })
}

type Step = upload | upload_bad_table | delete(u8) | delete_as_stranger(u8) | restart | pause

// So the disk that a team can take is at most twice its quota.
test "the spool has files only for audits that a team keeps" (steps: [Step; 8]) {
  scenarios.run(main.main, () => {
    (ann, bo) = (sign_up("ann"), sign_up("bo"))
    var kept = List<Text>()
    for step in steps {
      match step {
        :upload => kept.push(send_files(ann).text_at("id"))
        :upload_bad_table => expect send_files(ann, table: "A").status() == 422
        :delete(at) => if not kept.is_empty() {
          expect ann.delete("/audits/{kept.remove(Int(at) % kept.size)}").status() == 204
        }
        :delete_as_stranger(at) => if not kept.is_empty() {
          expect bo.delete("/audits/{kept[Int(at) % kept.size]}").status() == 404
        }
        :restart => {
          kill()
          start([])
        }
        :pause => wait(90s)
      }

      paths = scenarios.main_host().edit_disk(disk => disk.files.keys())
      expect paths.all(path => not path.contains("/spool/") or kept.any(id => path.contains(id)))
    }

    for id in kept { expect ended(ann, id).text_at("status") == "done" }
  })
}
