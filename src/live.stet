// Updates a results page when its audit ends.
import error
import server/http { Anyone, Request, SignedIn }
import server/updates
import server/verbs { Verbs }
import ./access
import ./state { database }

pub fn add_routes(edit router: http.Router<Text>) {
  router.stream("GET /audits/:id/events", watch)
  router.read("GET /live.js", (_: Anyone) => http.asset("text/javascript", script))
}

// Sends `changed` at once, and again when the audit ends. Access is checked each time.
fn watch(caller: SignedIn<Text>, edit out: http.Stream, request: Request, id: Str) {
  updates.notify_on_change(request, caller.id, edit out, () => {
    state = database.state()
    key = access.viewer_for(state, caller).key(id)
    if not state.audits.has(key) { fail error.not_found() }
    state.outcomes.has(key)
  })
}

// Only a queued audit's page has this. It asks at the first event too, since the audit may have
// ended before the stream opened. Reloading without asking would loop.
//
// A browser gives up on a stream that's refused, as by a gateway during a restart, so the page also
// asks on a timer.
const script: Literal = """
  async function check() \{
    const headers = \{accept: "application/json"};
    const reply = await fetch(location.pathname, \{headers}).catch(() => null);
    if (!reply || reply.status === 429 || reply.status >= 500) return;
    if (!reply.ok || (await reply.json()).status !== "queued") location.reload();
  }
  const events = new EventSource(location.pathname + "/events");
  events.addEventListener("changed", check);
  setInterval(check, 15000);
  """
