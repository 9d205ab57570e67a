import random
import tasks
import server/scenarios { Reply, as_user, day, kill, move_clock, start, stored_rows, wait }
import ./main
import ./scenes { ended, in_browser, join, new_invitation, send_files, sign_up }

with scenarios

const example_format: Str = embed "../examples/format.json"

test "each team's files are read in its own format" {
  scenarios.run(main.main, () => {
    (ann, bo) = (sign_up("ann"), sign_up("bo"))
    expect ann.put("/team/format", example_format).status() == 200
    trace = "time cpu event irq\n1.5 0 PEND CAN\n1.500001 0 TASK idle\n1.500008 0 ISR_IN CAN\n"
    audit = ended(ann, send_files(ann, trace, "CAN;0;5").text_at("id"))
    expect audit.int_at("report.lines.0.worst.latency") == 8_000
      and audit.int_at("over_budget") == 1
    expect send_files(bo, trace, "CAN;0;5").status() == 422
  })
}

test "a format can be read and sent back unchanged" {
  scenarios.run(main.main, () => {
    ann = sign_up("ann")
    _ = ann.put("/team/format", each("\{}", `{"trace":{"columns":{"level":null}}}`))
    shown = ann.get("/team/format").body
    expect ann.put("/team/format", shown).body == shown
  })
}

fn limits_in(shown: Reply) -> Text {
  "{shown.json_at("trace.layout.max_cells")} {shown.json_at("priorities.layout.max_cells")}"
}

test "a format shows the max_cells that's in force, which is its highest column if it's left out" {
  scenarios.run(main.main, () => {
    ann = sign_up("ann")
    expect limits_in(ann.get("/team/format")) == "3 3"
    for (format, limits) in [
      (`{"trace":{"columns":{"line":5,"level":5}}}`, "5 3"),
      (`{"trace":{"columns":{"level":6}},"priorities":{"columns":{"budget":4}}}`, "6 4"),
      (`{"trace":{"columns":{"time":7,"level":null}}}`, "7 3"),
      (`{"trace":{"columns":{"event":8}},"priorities":{"columns":{"line":9}}}`, "8 9"),
      (`{"trace":{"layout":{"max_cells":3}},"priorities":{"columns":{"priority":5}}}`, "3 5"),
      (`{"trace":{"layout":{"max_cells":null}}}`, "null 3"),
      (`{"priorities":{"layout":{"max_cells":1000}}}`, "3 1000"),
    ] {
      saved = ann.put("/team/format", format)
      kill()
      start([])
      expect limits_in(saved) == limits and ann.get("/team/format").body == saved.body
    }
  })
}

test "wraps_at is null until it's set, and then survives a restart and any bad value" {
  scenarios.run(main.main, () => {
    ann = sign_up("ann")
    expect ann.get("/team/format").json_at("trace.wraps_at") == "null"
    for good in ["1", "4294967296", "null", "65536"] {
      expect ann.put("/team/format", with_wraps_at(good)).status() == 200
      kill()
      start([])
      expect ann.get("/team/format").json_at("trace.wraps_at") == good
    }

    saved = ann.get("/team/format").body
    for bad in ["0", "-1", "1.5", "4294967297", "99999999999999999999", `"65536"`, "true", "[1]"] {
      expect ann.put("/team/format", with_wraps_at(bad)).status() == 400
      expect ann.get("/team/format").body == saved
    }
  })
}

fn with_wraps_at(value: Str) -> Text { `{"trace":{"wraps_at":VALUE}}`.replace("VALUE", value) }

test "a cycle counter's wrap is in the report, but not in the downloaded trace" {
  scenarios.run(main.main, () => {
    ann = sign_up("ann")
    format = `{"trace":{"unit":"cycles","wraps_at":4294967296},"priorities":{"unit":"cycles"}}`
    expect ann.put("/team/format", format).status() == 200

    trace = "4294967000,raise,HI\n1500,enter,HI"
    id = send_files(ann, trace, "HI,5,1680").text_at("id")
    audit = ended(ann, id)
    expect audit.int_at("report.lines.0.worst.entered.time") == 4_294_968_796
    expect audit.int_at("report.lines.0.worst.latency") == 1_796
    expect audit.int_at("report.worst_misses.0.over_by") == 116
    expect ann.get("/audits/{id}/trace").body == trace
    expect in_browser(ann).get("/audits/{id}").contains("1796 cycles")
  })
}

test "a format that makes no sense is refused" {
  scenarios.run(main.main, () => {
    ann = sign_up("ann")
    for format in [
      `{"trace":{"unit":"cycles"}}`,
      `{"trace":{"columns":{"time":0}}}`,
      `{"trace":{"words":{"exit":"enter"}}}`,
      `{"priorities":{"layout":{"separator":""}}}`,
      `{"priorities":{"most_urgnet":"smallest"}}`,
      `{"trace":{"masks":"stacked"}}`,
      `{"trace":{"unmask_level":2147483648}}`,
      `{"trace":{"layout":{"max_cells":2}}}`,
      `{"trace":{"layout":{"max_cells":4},"columns":{"level":5}}}`,
      `{"trace":{"layout":{"max_cells":1001}}}`,
      `{"priorities":{"layout":{"max_cells":2}}}`,
    ] {
      expect ann.put("/team/format", format).status() == 400
    }
  })
}

test "a format that moves a value to where another still is by default is refused" {
  scenarios.run(main.main, () => {
    format = each(
      `{"trace":{"columns":{"event":1,"line":2,"time":3}}}`,
      `{"priorities":{"columns":{"priority":3}}}`,
    )

    refused = sign_up("ann").put("/team/format", format)
    expect refused.status() == 400 and refused.contains("column")
  })
}

test "an invited engineer shares the team's audits until they're removed" {
  scenarios.run(main.main, () => {
    ann = sign_up("ann")
    id = send_files(ann).text_at("id")
    joined = join("al", new_invitation(ann))
    al = as_user("al").with_login(joined)
    spare = new_invitation(al)
    expect al.get("/audits/{id}").status() == 200

    seat = "/team/engineers/{joined.text_at("id")}"
    expect al.delete(seat).status() == 409 and sign_up("bo").delete(seat).status() == 404
    expect ann.delete(seat).status() == 204
    expect al.get("/audits/{id}").status() == 404 and join("al2", spare).status() == 403
  })
}

test "deleting an account withdraws its team's invitations" {
  scenarios.run(main.main, () => {
    ann = sign_up("ann")
    al = as_user("al").with_login(join("al", new_invitation(ann)))
    spare = new_invitation(al)
    expect al.delete("/me").status() == 204
    wait(5s)
    expect join("al", spare).status() == 403 and ann.get("/team").int_at("engineers.size") == 1
  })
}

test "a lone engineer's invitation is refused as soon as their account is deleted" {
  scenarios.run(main.main, () => {
    ann = sign_up("ann")
    expect send_files(ann).status() == 202
    code = new_invitation(ann)
    expect ann.delete("/me").status() == 204
    expect join("eve", code).status() == 403

    wait(5s)
    expect stored_rows("audits").is_empty()
  })
}

test "when a teammate's account is deleted, earlier invitations are refused and later ones work" {
  scenarios.run(main.main, () => {
    ann = sign_up("ann")
    bob = as_user("bob").with_login(join("bob", new_invitation(ann)))
    id = send_files(ann).text_at("id")
    earlier = new_invitation(each(ann, bob))
    expect ann.delete("/me").status() == 204
    if each(true, false) { expect join("eve", earlier).status() == 403 }
    later = new_invitation(bob)
    expect join("eve", earlier).status() == 403

    wait(each(0s, 5s))
    expect join("cy", later).status() == 201 and bob.get("/audits/{id}/trace").status() == 200
  })
}

test "whatever fails as an account is deleted and a teammate invites, no earlier code works" {
  set_time_limit(5m)
  scenarios.run(main.main, () => {
    ann = sign_up("ann")
    bob = as_user("bob").with_login(join("bob", new_invitation(ann)))
    earlier = new_invitation(ann)
    calls = [ann.new_request("DELETE", "/me", ""), bob.new_request("POST", "/team/invitations", "")]
    replies = simulate(() => tasks.map(calls, call => call.send()))
    if replies[0].end is :status(204) { expect join("eve", earlier).status() == 403 }
    expect join("cy", new_invitation(bob)).status() == 201
  })
}

test "an invitation that's on its way as its maker's account is deleted lets nobody in" {
  scenarios.run(main.main, () => {
    ann = sign_up("ann")
    inviter = each(ann, ann.with_slow_body(5ms))
    calls = [
      ann.new_request("DELETE", "/me", ""),
      inviter.new_request("POST", "/team/invitations", "\{}"),
    ]

    replies = simulate(only: [], () => tasks.map(calls, call => call.send()))
    expect replies[0].status() == 204
    if replies[1].status() == 201 {
      expect join("eve", replies[1].text_at("invitation")).status() == 403
    }
  })
}

type Step = invite | join | delete_account | remove_teammate | restart | pause

// No step waits for what the one before may have left for the server to do.
test "an invitation works just if it's unused, and nobody has left since it was made" (seed: u64) {
  scenarios.run(main.main, () => {
    var rng = random.new(seed), made = List<Text>(), open = List<Text>()
    var team: List<Reply> = [join("ann", "")]
    for number in 0..16 {
      if team.is_empty() { break }
      rng.shuffle(edit team)
      engineer = as_user("engineer").with_login(team[0])

      // Most steps invite or join, so that the team grows.
      step = Step.all[rng.below(if rng.chance(0.6) { 2 } else { Step.all.size })]
      match step {
        :invite => {
          code = new_invitation(engineer)
          made.push(code)
          open.push(code)
        }
        :join => if rng.choice(made.last_items(3)) is some(code) {
          joined = join("new{number}", code)
          expect joined.status() == if open.has(code) { 201 } else { 403 }
          if open.has(code) { team.push(joined) }
          open.retain(other => other != code)
        }
        :delete_account => {
          expect engineer.delete("/me").status() == 204
          _ = team.remove(0)
          open.clear()
        }
        :remove_teammate => if team.size > 1 {
          expect engineer.delete("/team/engineers/{team.remove(1).text_at("id")}").status() == 204
          open.clear()
        }
        :restart => {
          kill()
          start([])
        }
        :pause => wait(5s)
      }
    }

    for number, code in made {
      expect join("last{number}", code).status() == if open.has(code) { 201 } else { 403 }
    }
  })
}

test "an invitation lasts a week" {
  scenarios.run(main.main, () => {
    ann = sign_up("ann")
    codes = [new_invitation(ann), new_invitation(ann)]
    move_clock(day * 7 - 1m)
    expect join("al", codes[0]).status() == 201
    move_clock(1m)
    expect join("cy", codes[1]).status() == 403
  })
}

test "a team may have 100 open invitations, and one that's used makes room for another" {
  scenarios.run(main.main, () => {
    ann = sign_up("ann")
    codes = List.filled_by(100, _ => new_invitation(ann))
    expect ann.post("/team/invitations", "").status() == 409
    expect join("al", codes[0]).status() == 201
    expect ann.post("/team/invitations", "").status() == 201
    expect ann.post("/team/invitations", "").status() == 409
  })
}

test "when two people use one invitation at once, only one gets in" {
  scenarios.run(main.main, () => {
    code = new_invitation(sign_up("ann"))
    statuses = simulate(only: [], () => tasks.map(["al", "cy"], name => join(name, code).status()))
    expect statuses.has(201) and statuses.has(403)
  })
}

test "when two engineers remove each other at once, one stays with the audits" {
  scenarios.run(main.main, () => {
    ann = sign_up("ann")
    ann_id = ann.get("/team").text_at("engineers.0.id")
    joined = join("al", new_invitation(ann))
    removals = [(ann, joined.text_at("id")), (as_user("al").with_login(joined), ann_id)]
    statuses = simulate(only: [], () => {
      tasks.map(removals, ((client, id)) => client.delete("/team/engineers/{id}").status())
    })

    expect statuses.has(204) and statuses.has(404)
  })
}
