// Tests of accounts, and of all the routes together.
import server/access_test { Customer }
import server/request_search
import server/scenarios { anonymous, as_user, day, kill, start, wait }
import server/two_worlds
import ./scenes { ended, join, log_in, new_invitation, send_files, sign_up }

fn with_server(scenario: fn()) { scenarios.run(main, scenario) }

test "an engineer who signs up starts a team, which survives a crash" with scenarios {
  with_server(() => {
    ann = sign_up("ann")
    _ = sign_up("bo")
    kill()
    start([])
    team = ann.get("/team")
    expect team.int_at("engineers.size") == 1 and team.text_at("engineers.0.name") == "ann"
  })
}

test "an old session needs the password to delete the account" with scenarios {
  with_server(() => {
    ann = sign_up("ann")
    wait(day)
    expect ann.delete("/me").status() == 403
    expect ann.call("DELETE", "/me", `{"password":"ann password"}`).status() == 204
  })
}

// Creates one team for the tests below, which find each route by themselves.
fn set_up_team(name: Str) -> Customer {
  (engineer, spare) = (sign_up(name), log_in(name))
  removed = join("{name}3", new_invitation(engineer))
  _ = engineer.delete("/team/engineers/{removed.text_at("id")}")
  joined = join("{name}2", new_invitation(engineer))
  teammate = as_user("{name}2").with_login(joined)
  format = `{"trace":{"unit":"cycles","words":{"ignored":["NAME"]}},"priorities":{"unit":"cycles"}}`
  _ = engineer.put("/team/format", format.replace("NAME", name))
  _ = ended(engineer, send_files(engineer, "1,raise,{name}", "{name},1,5").text_at("id"))
  Customer {
    people: [engineer],
    leavers: [
      (spare, spare.new_request("POST", "/logout", "")),
      (teammate, engineer.new_request("DELETE", "/team/engineers/{joined.text_at("id")}", "")),
    ],
  }
}

test "each route keeps teams apart" with scenarios {
  set_time_limit(5m)

  // An invitation works for whoever is given it, even after its maker logs out. teams.tests shows
  // that it stops working when they leave the team.
  access_test.run(with_server, set_up_team, [
    :shared_input("POST /join", "invitation"),
    :outlives_removal("POST /join"),
    :shared_reply("GET /"),
    :shared_reply("GET /live.js"),
  ])
}

// This fails if a generated request breaks a rule in state.stet, causes a panic or gets a 500.
test "no sequence of requests breaks a rule" (seed: request_search.Seed) with scenarios {
  request_search.run(with_server, seed, set_up_team)
}

// This runs in two worlds, and Ann uploads in only one. It fails if Bo or a guest sees a
// difference.
test "nobody else can tell that a team has an audit" with scenarios {
  two_worlds.run(with_server, worlds => {
    (ann, bo) = (set_up_team("ann").people[0], set_up_team("bo").people[0])
    _ = worlds.secretly(owner: ann, outsiders: [bo, anonymous()], () => send_files(ann))
    ann_id = ann.get("/team").text_at("engineers.0.id")
    for outsider in [bo, anonymous()] { _ = outsider.delete("/team/engineers/{ann_id}") }
  })
}
