// What every web page shares. A route answers a browser with a page, and anyone else with JSON.
import error
import markup
import server/http { Request, Response }
import server/page

const style: Html = embed "style.html"

pub fn is_browser(request: Request) -> Bool {
  request.accepts(["application/json", "text/html"]) == "text/html"
}

pub fn respond(status: u16, title: Str, body: Html) -> Response {
  page.html(status, """
    <!doctype html>
    <html lang="en">
    <meta charset="utf-8">
    <meta name="viewport" content="width=device-width, initial-scale=1">
    <title>{title} · Interrupt Latency Auditor</title>
    {style}
    <header><a href="/audits">Interrupt Latency Auditor</a></header>
    <main><h1>{title}</h1>{body}</main>
    </html>
    """)
}

pub fn problem(status: u16, message: Str) -> Response {
  respond(
    status,
    "That didn't work",
    """
      <p class="bad">{message}</p>
      <p>Go back to try again, or see <a href="/audits">your team's audits</a>.</p>
      """,
  )
}

// Makes the response for every failure.
pub fn errors(request: Request, failure: error.Error) -> Response {
  // A malformed accept header may be the very thing that's being refused.
  if not (is_browser(request) catch _ { false }) { return http.coded_errors(request, failure) }
  if failure.status != 401 { return problem(failure.status, failure.public_message()) }

  respond(
    401,
    "Sign in",
    """
      <p>{failure.public_message()}</p>
      <form method="post" action="/login">
        <label>Name <input name="name" required autocomplete="username"></label>
        <label>Password <input name="password" type="password" required autocomplete="current-password"></label>
        <button>Sign in</button>
      </form>
      <h2>New here?</h2>
      <form method="post" action="/join">
        <label>Name <input name="name" required autocomplete="username"></label>
        <label>Password <input name="password" type="password" required minlength="8" autocomplete="new-password"></label>
        <label>Invitation, unless you're starting a new team <input name="invitation" autocomplete="off"></label>
        <button>Create account</button>
      </form>
      """,
  )
}
