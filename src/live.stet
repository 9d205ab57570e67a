// Updates a results page when its audit ends.
import error
import server/http { Anyone, Request, SignedIn }
import server/updates
import server/verbs { Verbs }
import ./access
import ./state { database }

pub fn add_routes(edit router: http.Router<Text>) {
  router.stream("GET /audits/:id/events", watch)
  router.read("GET /live.js", (_: Anyone) => http.asset("text/javascript", script))
}

// Sends `changed` at once, and again when the audit ends. Access is checked each time.
fn watch(caller: SignedIn<Text>, edit out: http.Stream, request: Request, id: Str) {
  updates.notify_on_change(request, caller.id, edit out, () => {
    state = database.state()
    key = access.viewer_for(state, caller).key(id)
    if not state.audits.has(key) { fail error.not_found() }
    state.outcomes.has(key)
  })
}

// Only a queued audit's page has this. It asks at the first event too, since the audit may have
// ended before the stream opened. Reloading without asking would loop.
//
// A browser gives up on a stream that's refused, as by a gateway during a restart, so the page also
// asks on a timer.
//
// A browser's tabs share six connections to the site, and a stream holds one. So a hidden tab has
// no stream, and the timer gives up the page's own before it asks.
const script: Literal = """
  let events;
  async function keepsWaiting() \{
    const headers = \{accept: "application/json"};
    const reply = await fetch(location.pathname, \{headers}).catch(() => null);
    if (!reply || reply.status === 429 || reply.status >= 500) return true;
    if (reply.ok && (await reply.json()).status === "queued") return true;
    events?.close();
    location.reload();
    return false;
  }
  function listen() \{
    events?.close();
    if (document.hidden) return;
    events = new EventSource(location.pathname + "/events");
    events.addEventListener("changed", keepsWaiting);
  }
  listen();
  document.addEventListener("visibilitychange", listen);
  setInterval(async () => \{
    events?.close();
    if (await keepsWaiting()) listen();
  }, 15000);
  """
