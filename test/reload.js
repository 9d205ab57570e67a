// Runs the script that a queued audit's page loads, with Node's own fetch and EventSource. Only
// `location`, `document`, the timer and a browser's limit on connections are stand-ins, so this
// can't show how a page is drawn.
const assert = require("node:assert/strict");
const { spawn } = require("node:child_process");
const { once } = require("node:events");
const http = require("node:http");
const { setTimeout: sleep } = require("node:timers/promises");
const vm = require("node:vm");

const site = process.env.URL;
let cookie;

async function until(what, condition) {
  for (let tries = 0; !(await condition()); tries++) {
    assert.ok(tries < 2400, `gave up waiting until ${what}`);
    await sleep(50);
  }
}

async function upload(trace, table) {
  const body = new FormData();
  body.set("trace", new Blob([trace]), "trace.csv");
  body.set("priorities", new Blob([table]), "table.csv");
  const reply = await fetch(`${site}/audits`, { method: "POST", headers: { cookie }, body });
  return `/audits/${(await reply.json()).id}`;
}

// This keeps the team's worker busy for seconds, so that its next audits stay queued.
function uploadSlowAudit() {
  const rows = (count, row) => Array.from({ length: count }, (_, i) => row(i)).join("");
  const raises = rows(1024, (line) => `0,raise,L${line}\n`);
  const masks = rows(1_000_000, (time) => `${time},mask,${98 + (time % 2)}\n`);
  return upload(raises + masks, rows(1024, (line) => `L${line},1,50\n`));
}

// Over HTTP/1.1, a browser's tabs share six connections to a site, and other requests wait for one.
const newBrowser = () => new http.Agent({ maxSockets: 6 });

// A tab reaches the server through a gateway of its own, which adds the cookie. While `isDown`, it
// answers 502, as a real one does during a restart.
class Tab {
  isDown = false;
  refused = 0;
  fetched = 0;
  timers = [];
  reloads = [];
  streams = [];
  document = Object.assign(new EventTarget(), { hidden: false });

  constructor(browser = newBrowser()) {
    this.browser = browser;
  }

  async open(path) {
    const gateway = http.createServer((request, response) => this.forward(request, response));
    await once(gateway.listen(0, "127.0.0.1"), "listening");
    this.address = new URL(path, `http://127.0.0.1:${gateway.address().port}`);

    const page = await this.load();
    const source = (await page.text()).match(/<script src="([^"]+)">/);
    assert.ok(source, "a queued audit's page has a script");
    this.policy = page.headers.get("content-security-policy");
    this.script = await (await fetch(new URL(source[1], this.address))).text();
    return this;
  }

  forward(request, response) {
    if (this.isDown) {
      this.refused++;
      return response.writeHead(502).end();
    }

    const headers = { ...request.headers, cookie };
    const sent = http.get(site + request.url, { headers, agent: this.browser }, (reply) => {
      reply.pipe(response.writeHead(reply.statusCode, reply.headers));
    });
    sent.on("error", () => response.destroy());
    response.on("close", () => sent.destroy());
  }

  load() {
    return fetch(this.address, { headers: { accept: "text/html" } });
  }

  // The old page keeps its streams until the new one has come.
  async reload() {
    const page = await (await this.load()).text();
    for (const stream of this.streams) stream.close();
    return page;
  }

  runScript() {
    const { address: base, streams, document } = this;
    vm.runInNewContext(this.script, {
      EventSource: class extends EventSource {
        constructor(path) {
          super(new URL(path, base));
          streams.push(this);
        }
      },
      document,
      fetch: (path, options) => fetch(new URL(path, base), options).finally(() => this.fetched++),
      location: {
        pathname: base.pathname,
        reload: () => this.reloads.push(this.reload()),
      },
      setInterval: (action) => this.timers.push(action),
    });
  }

  setHidden(hidden) {
    if (hidden === this.document.hidden) return;
    this.document.hidden = hidden;
    this.document.dispatchEvent(new Event("visibilitychange"));
  }

  async fireTimers() {
    await Promise.all(this.timers.map((action) => action()));
  }

  // The page reloads just once, and the new one has no script to reload it again.
  async expectReload(shown) {
    await until("the page reloads", () => this.reloads.length > 0);
    const page = await this.reloads[0];
    assert.ok(page.includes(shown) && !page.includes("<script"), page);
    assert.equal(this.reloads.length, 1);
  }
}

// Waits for something in one browser. It may take timers only if six or more tabs are in view.
function untilInBrowser(tabs, what, condition) {
  const shown = tabs.filter((tab) => !tab.document.hidden).length;
  return until(`${what}, with ${shown} of ${tabs.length} tabs in view`, () => {
    if (condition()) return true;
    if (shown >= 6) for (const tab of tabs) if (tab.reloads.length === 0) tab.fireTimers();
    return false;
  });
}

// Opens tabs in one browser, one after another, and hides all but the first few. Each new one has
// to load, however many are already waiting for their audit.
async function openCrowd(path, count, shown) {
  const [browser, tabs] = [newBrowser(), []];
  while (tabs.length < count) {
    const tab = new Tab(browser);
    tab.open(path);
    await untilInBrowser(tabs, "another page loads", () => tab.script);
    tab.runScript();
    tab.setHidden(tabs.length >= shown);
    tabs.push(tab);
  }

  return tabs;
}

// Those in view reload by themselves, and each of the others by the time that it's been shown.
async function expectAllReload(tabs) {
  for (const tab of tabs) {
    tab.setHidden(false);
    const waiting = () => tabs.filter((other) => !other.document.hidden && !other.reloads.length);
    await untilInBrowser(waiting(), "the pages reload", () => waiting().length === 0);
  }

  for (const tab of tabs) assert.match(await tab.reloads[0], /1 line is over budget/);
}

// A browser would enforce this, and Node doesn't.
function expectOwnSiteAllowed(policy, directive) {
  const rules = new Map(policy.split(";").map((rule) => [rule.trim().split(" ")[0], rule]));
  assert.match(rules.get(directive) ?? rules.get("default-src") ?? "'self'", /'self'/, policy);
}

async function main() {
  const server = spawn(process.env.PROGRAM, { stdio: ["ignore", "pipe", "inherit"] });
  process.on("exit", () => server.kill("SIGKILL"));
  await once(server.stdout, "data");
  const body = new URLSearchParams({ name: "ann", password: "a long password" });
  const joined = await fetch(`${site}/join`, { method: "POST", body });
  cookie = joined.headers.get("set-cookie").split(";")[0];

  await uploadSlowAudit();
  const audit = await upload("0,raise,A\n9,enter,A", "A,1,5");
  const unwanted = await upload("0,raise,A", "A,1,5");
  const [watching, late, cutOff, deleted] = await Promise.all(
    [audit, audit, audit, unwanted].map((path) => new Tab().open(path)),
  );

  const crowds = await Promise.all(
    [1, 5, 6, 7, 13].flatMap((count) =>
      [...new Set([0, 1, count])].map((shown) => openCrowd(audit, count, shown)),
    ),
  );

  for (const directive of ["script-src", "connect-src"]) {
    expectOwnSiteAllowed(watching.policy, directive);
  }

  cutOff.isDown = true;
  for (const tab of [watching, cutOff, deleted]) tab.runScript();
  await until("the pages have asked", () => watching.fetched && deleted.fetched && cutOff.refused);
  await cutOff.fireTimers();
  await until("it has no stream", () => cutOff.streams.every((it) => it.readyState === it.CLOSED));
  cutOff.isDown = false;

  await fetch(site + unwanted, { method: "DELETE", headers: { cookie } });
  await deleted.fireTimers();
  await deleted.expectReload("That didn");

  // The stream alone is enough for these two, even if the audit ended before the script ran.
  await watching.expectReload("1 line is over budget");
  late.runScript();
  await late.expectReload("1 line is over budget");

  // This one's stream was refused, and an EventSource doesn't try again after that.
  assert.equal(cutOff.reloads.length, 0);
  await cutOff.fireTimers();
  await cutOff.expectReload("1 line is over budget");

  for (const crowd of crowds) await expectAllReload(crowd);
  process.exit(0);
}

main();
