import server/scenarios { anonymous }
import ./main
import ./scenes { in_browser }

with scenarios

test "a browser is asked to sign in, and can join, sign out and sign in again" {
  scenarios.run(main.main, () => {
    var browser = in_browser(anonymous()).with_cookies()
    expect browser.get("/").contains("Create account")
    expect browser.post("/join", "name=ann&password=ann+password&invitation=").contains("Run audit")
    expect browser.post("/logout", "").status() == 401
    expect browser.post("/login", "name=ann&password=wrong+password").contains("Create account")
    expect browser.post("/login", "name=ann&password=ann+password").contains("Run audit")
    expect browser.post_cross_site("/team/invitations", "").status() == 403
  })
}

test "anyone else gets errors as JSON" {
  scenarios.run(main.main, () => expect anonymous().get("/audits").text_at("error") == "bad_key")
}
