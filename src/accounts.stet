// Signing up, logging in and leaving.
import server/account
import server/http { Anyone, NoLimit, Request, Response, SignedIn }
import server/members
import server/saved_state { Draft }
import server/verbs { Verbs }
import ./pages
import ./state { database, State }

pub fn add_routes(edit router: http.Router<Text>) {
  router.write("POST /logout", log_out)

  // These hash a password, so they get a longer time limit.
  router.with(members.slow, group => {
    group.write("POST /join", join)
    group.write("POST /login", log_in)
    group.write("DELETE /me", leave)
  })

  members.on_removed(edit router, database, State.remove_member)
}

// Someone who has no invitation starts a new team.
data Join is http.Form { name: Text, password: account.Password, invitation: Text? }

// server/members limits the rate of sign-ups and logins itself.
fn join(_: Anyone<NoLimit>, request: Request, form: Join) -> Response {
  is_browser = pages.is_browser(request)
  login = members.Login(form.name, form.password)
  members.sign_up_and_log_in(request, login, database, (Draft { state, tx }, member) => {
    match form.invitation {
      some(code) => state.accept_invitation(tx, member.id, code)
      none => state.start_team(edit tx, member.id)
    }

    if is_browser { http.redirect("/audits") } else { member.to_member().to_response(201) }
  })
}

fn log_in(_: Anyone<NoLimit>, request: Request) -> Response {
  is_browser = pages.is_browser(request)
  members.log_in(request, members.login_in(request, "name"), database, (_, member) => {
    if is_browser { http.redirect("/audits") } else { member.to_response() }
  })
}

fn log_out(caller: SignedIn<Text>, request: Request) -> Response {
  response = if pages.is_browser(request) { http.redirect("/audits") } else { http.empty(204) }
  members.log_out(request, caller, database, response)
}

// Ten minutes after logging in, a member has to send their password to do this.
fn leave(caller: SignedIn<Text>, request: Request) -> Response {
  password = account.password_if_sent(request)
  members.delete_account(request, caller, password, database, password_grace: 600s)
}
