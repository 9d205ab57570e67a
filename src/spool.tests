import system
import server/scenarios { count_files_containing, kill, read_file, start, wait, write_file }
import ./main
import ./scenes { ended, example_trace, queue_and_restart, send_files, sign_up }

with scenarios

test "a file that a crash left is swept away, but not at once" {
  scenarios.run(main.main, () => {
    _ = send_files(sign_up("ann"))
    write_file("data/spool/red.0.trace", "orphan")
    wait(3m)
    expect count_files_containing("orphan") == 1
    wait(2m)
    expect count_files_containing("orphan") == 0
  })
}

fn spooled() -> List<Text> {
  paths = scenarios.main_host().edit_disk(disk => disk.files.keys())
  paths.filter(path => path.contains("/spool/"))
}

test "a file server's folder doesn't keep finished audits' copies on the disk" {
  scenarios.run(main.main, () => {
    (ann, snapshot) = (sign_up("ann"), "data/spool/.snapshot/hourly.0/file")
    for _ in 0..13 { _ = ended(ann, send_files(ann).text_at("id")) }
    finished = spooled()
    expect finished.size == 26

    // This one stays queued, since its copies can't be read.
    queued = queue_and_restart(ann, disk => {
      disk.denied = disk.files.keys().filter(it => it.contains("/spool/") and not finished.has(it))
    })

    write_file(snapshot, "kept")
    wait(5m)
    expect spooled().count(path => finished.has(path)) == 0
    expect spooled().count(path => path.contains(queued)) == 2
    expect ann.get("/audits/{queued}").text_at("status") == "queued"
    expect read_file(snapshot) == "kept"
  })
}

type Clutter = empty_folder | full_folder | stray_file | file_that_is_denied

// The names come before and after the copies' own, and one has the same shape.
test "finished copies go as soon whatever else is in the spool, and folders are left alone" (
  clutter: [Clutter?; 5],
) {
  names: List<Text> = [
    ".nfs01",
    "- \\\n",
    "0.0.trace",
    system.decode_file_name([33, 255]),
    "lost+found",
  ]
  scenarios.run(main.main, () => {
    ann = sign_up("ann")
    id = ended(ann, send_files(ann).text_at("id")).text_at("id")
    for at, name in names {
      path: Text = "data/spool/{name}"
      scenarios.main_host().edit_disk(disk => match clutter[at] {
        some(:empty_folder) => disk.folders[path] = true
        some(:full_folder) => disk.write_file("{path}/file", "kept")
        some(:stray_file) => disk.write_file(path, "orphan")
        some(:file_that_is_denied) => {
          disk.write_file(path, "")
          disk.denied.push(path)
        }
        none => {}
      })
    }

    wait(4m + 1s)
    expect not spooled().any(path => path.contains(id))
    for at, name in names {
      path: Text = "data/spool/{name}"
      match clutter[at] {
        some(:empty_folder) => expect scenarios.main_host().edit_disk(disk => disk.is_folder(path))
        some(:full_folder) => expect read_file("{path}/file") == "kept"
        some(:stray_file) => expect read_file(path) is none
        some(:file_that_is_denied) | none => {}
      }
    }
  })
}

test "uploading and deleting over and over doesn't fill the disk" {
  scenarios.run(main.main, () => {
    ann = sign_up("ann")
    for _ in 0..20 {
      expect ann.delete("/audits/{send_files(ann).text_at("id")}").status() == 204
    }

    wait(10s)
    expect count_files_containing(example_trace) == 0
  })
}

type Step = upload | upload_bad_table | delete(u8) | delete_as_stranger(u8) | restart | pause

// So the disk that a team can take is at most twice its quota.
test "the spool has files only for audits that a team keeps" (steps: [Step; 8]) {
  scenarios.run(main.main, () => {
    (ann, bo) = (sign_up("ann"), sign_up("bo"))
    var kept = List<Text>()
    for step in steps {
      match step {
        :upload => kept.push(send_files(ann).text_at("id"))
        :upload_bad_table => expect send_files(ann, table: "A").status() == 422
        :delete(at) => if not kept.is_empty() {
          expect ann.delete("/audits/{kept.remove(Int(at) % kept.size)}").status() == 204
        }
        :delete_as_stranger(at) => if not kept.is_empty() {
          expect bo.delete("/audits/{kept[Int(at) % kept.size]}").status() == 404
        }
        :restart => {
          kill()
          start([])
        }
        :pause => wait(90s)
      }

      expect spooled().all(path => kept.any(id => path.contains(id)))
    }

    for id in kept { expect ended(ann, id).text_at("status") == "done" }
  })
}
