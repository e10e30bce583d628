// Runs the script that the built server sends, against that server, in a stand-in for a browser.
// The page's 2 s timer only fires when a test says so, so any other update came from an event.
import assert from "node:assert/strict";
import { spawn } from "node:child_process";
import { once } from "node:events";
import { setTimeout as sleep } from "node:timers/promises";
import vm from "node:vm";
import { Plan } from "./plan_element.mjs";

const site = `http://127.0.0.1:${process.env.PORT}`;
const password = "a long password";
let server;

async function startServer() {
  const settings = { SUPPLY_LIMIT_MA: "10000", ADMIN_NAME: "admin", ADMIN_PASSWORD: password };
  server = spawn(process.env.PROGRAM, { env: { ...process.env, ...settings }, stdio: ["ignore", "pipe", "ignore"] });
  const [line] = await Promise.race([once(server.stdout, "data"), once(server, "exit")]);
  assert.match(`${line}`, /^ready/);
}

async function post(cookie, path, body) {
  const headers = { cookie, "content-type": "application/json" };
  const response = await fetch(site + path, { method: "POST", headers, body: JSON.stringify(body) });
  assert.ok(response.ok, await response.text());
  return response;
}

async function until(condition) {
  const deadline = Date.now() + 20_000;
  while (!condition()) {
    assert.ok(Date.now() < deadline, `it never happened: ${condition}`);
    await sleep(5);
  }
}

// A browser's would retry after a lost connection. This one gives up, as a browser's does after a
// refusal, which leaves the most for the script to do.
class Stream extends EventTarget {
  static CLOSED = 2;
  readyState = 1;
  #stop = new AbortController();

  async read(path, cookie) {
    try {
      const response = await fetch(site + path, { headers: { cookie }, signal: this.#stop.signal });
      let unread = "";
      for await (const chunk of response.body.pipeThrough(new TextDecoderStream())) {
        const lines = (unread + chunk).split("\n");
        unread = lines.pop();
        for (const line of lines) if (line.startsWith("event: ")) this.send(line.slice(7));
      }
    } catch {
      // The script is only told that the stream is over, and not why.
    }
    if (this.readyState === Stream.CLOSED) return;
    this.close();
    this.send("error");
  }

  send(name) { this.dispatchEvent(new Event(name)); }
  close() { this.readyState = Stream.CLOSED; this.#stop.abort(); }
}

const streams = [];
const openStreams = () => streams.filter(stream => stream.readyState !== Stream.CLOSED);

// Signs in and opens the page. Set `answer` to answer its requests in the server's place, or
// `holdsPauses` to end each of its pauses by hand. Its plan starts out empty, unless it's `asSent`.
async function openPage({ search = "", hidden = false, asSent = false } = {}) {
  const cookie = (await post("", "/login", { name: "admin", password })).headers.get("set-cookie").split(";")[0];
  const get = (path, options) => fetch(site + path, { ...options, headers: { cookie } });
  const html = await (await get("/" + search)).text();
  const elements = {};
  for (const [, id, rest] of html.matchAll(/<\w+ id="(\w+)"([^>]*)>/g)) {
    elements[id] = { hidden: / hidden\b/.test(rest), innerHTML: "", form: new EventTarget() };
  }

  const plan = elements.plan = new Plan(elements.offline);
  if (asSent) plan.innerHTML = html.match(/<main id="plan">(.*)<\/main>/s)[1];
  const window = new EventTarget();
  const document = Object.assign(new EventTarget(), {
    hidden,
    getElementById: id => plan.find(id) ?? elements[id] ?? null,
    createElement: () => plan.table,
  });
  const page = {
    ...elements, window, requests: [], pauses: [], timeouts: [], now: 0,
    post: (path, body) => post(cookie, path, body),
    submit: (axis, duration_ms) => page.post("/commands", { axis, spike_ma: 0, spike_ms: 0, running_ma: 1, duration_ms }),
    shows: text => elements.plan.innerHTML.includes(text),
    setHidden(isHidden) { document.hidden = isHidden; document.dispatchEvent(new Event("visibilitychange")); },
  };

  const script = await (await get(html.match(/<script type="module" src="([^"]+)"/)[1])).text();
  vm.runInNewContext(`"use strict";${script}`, {
    document,
    location: { search, assign: path => { page.leftFor = path; } },
    addEventListener: window.addEventListener.bind(window),
    performance: { now: () => page.now },
    scrollBy: (_, pixels) => plan.scrollBy(pixels),
    setInterval: tick => { page.tick = tick; },
    setTimeout: (end, ms) => page.holdsPauses ? page.pauses.push({ end, ms }) : setImmediate(end),
    fetch: (path, options) => { page.requests.push(path); return (page.answer ?? get)(path, options); },
    AbortSignal: { timeout: () => { page.timeouts.push(new AbortController()); return page.timeouts.at(-1).signal; } },
    EventSource: class extends Stream {
      constructor(path) { super(); streams.push(this); this.read(path, cookie); }
    },
  });
  return page;
}

// Opens the page on a rig that has just one command on each of `axes`, and returns their ids too.
async function openWithRows(axes) {
  const page = await openPage();
  await page.post("/cancel", { all: true });
  for (const axis of axes) await page.submit(axis, 3_600_000);
  await until(() => page.shows(`${axes.length} running, 0 queued`) && page.shows(`<td>${axes.at(-1)}</td>`));
  return [page, page.plan.rows.map(row => row.control.id.replace("cancel-", ""))];
}

// Cancels a command as another operator would, and waits until the page has drawn that.
async function cancelElsewhere(page, id) {
  await page.post(`/commands/${id}/cancel`, {});
  await until(() => !page.shows(`"cancel-${id}"`));
}

// Waits for the page to draw the plan as it is now.
async function redraw(page) {
  for (let i = 0; i < 2; i++) {
    const draws = page.plan.draws;
    page.tick();
    await until(() => page.plan.draws > draws);
  }
}

function eventOn(target, name, detail = 1) {
  return Object.defineProperties(new Event(name, { cancelable: true }), { target: { value: target }, detail: { value: detail } });
}

// Presses the screen at `y` for `ms`, with no hover, and returns the id of the button that's sent.
function tap(page, y, ms = 0) {
  const target = page.plan.find(page.plan.buttonAt(y));
  if (!target) return;
  page.plan.dispatchEvent(eventOn(target, "pointerdown"));
  page.now += ms;
  page.window.dispatchEvent(eventOn(target, "pointerup"));
  if (page.plan.dispatchEvent(eventOn(target, "click"))) return target.id;
}

const tests = {
  async "the plan follows commands as they're queued, start and finish"() {
    const page = await openPage({ search: "?ahead=10" });
    await until(() => page.shows("0 running, 0 queued"));
    await page.submit("y", 3_600_000);
    await until(() => page.shows("1 running, 0 queued"));

    await page.submit("x", 1000);
    await page.submit("x", 3_600_000);
    await until(() => page.shows("<td>finished</td>") && page.shows("2 running, 0 queued"));
    assert.deepEqual([...new Set(page.requests)], ["/plan?ahead=10"]);
    assert.ok(page.offline.hidden);
  },

  async "the plan follows a command that's extended"() {
    const [page, [id]] = await openWithRows(["spindle"]);
    await page.post(`/commands/${id}/extend`, { by_ms: 3_600_000 });
    await until(() => page.shows("<td>0.001 A for 2 h</td>"));
  },

  async "changes that come during a request cause one more, after a pause"() {
    const page = await openPage();
    const replies = [];
    page.holdsPauses = true;
    page.answer = () => new Promise(resolve => replies.push(resolve));
    await until(() => replies.length === 1);
    for (let i = 0; i < 50; i++) openStreams()[0].send("changed");

    for (const [i, text] of ["stale", "fresh"].entries()) {
      await until(() => replies.length > i);
      replies[i](new Response(text));
      await until(() => page.pauses.length > i);
      assert.ok(page.shows(text) && page.pauses[i].ms >= 200);
      assert.equal(page.requests.length, i + 1);
      page.pauses[i].end();
    }

    await sleep(0);
    assert.equal(page.requests.length, 2);
    page.tick();
    assert.equal(page.requests.length, 3);
  },

  async "a hidden tab has no stream and sends nothing, and catches up when it's shown"() {
    const page = await openPage({ hidden: true });
    await page.submit("while hidden", 3_600_000);
    page.tick();
    assert.deepEqual([openStreams(), page.requests], [[], []]);

    page.setHidden(false);
    await until(() => page.shows("while hidden"));
    assert.equal(openStreams().length, 1);
    page.setHidden(true);
    assert.equal(openStreams().length, 0);
  },

  async "an error or a request that hangs leaves the last plan up, with a warning"() {
    const error = async () => new Response("broken", { status: 500 });
    const hang = (_, { signal }) => new Promise((_, reject) => {
      signal.onabort = reject;
      page.timeouts.at(-1).abort();
    });

    const page = await openPage();
    for (const answer of [error, hang]) {
      await until(() => page.offline.hidden && page.shows("Timeline"));
      page.answer = answer;
      page.tick();
      await until(() => !page.offline.hidden);
      assert.ok(page.shows("Timeline"));
      page.answer = null;
      page.tick();
    }

    await until(() => page.offline.hidden);
  },

  async "the page says when the server is down, and is live again once it's back"() {
    const page = await openPage();
    await until(() => page.shows("Timeline"));
    server.kill("SIGKILL");
    await once(server, "exit");
    await until(() => !page.offline.hidden);

    await startServer();
    page.tick();
    await until(() => page.offline.hidden);
    await page.submit("after the restart", 3_600_000);
    await until(() => page.shows("after the restart"));
  },

  async "the page goes to the sign-in form when its session ends"() {
    const page = await openPage();
    await until(() => page.shows("Timeline"));
    await page.post("/logout", {});
    await until(() => page.leftFor === "/");
  },

  async "the form can't be sent twice, but works again after going back to it"() {
    const page = await openPage({ hidden: true });
    page.queue.form.dispatchEvent(new Event("submit"));
    assert.equal(page.queue.disabled, true);
    page.window.dispatchEvent(new Event("pageshow"));
    assert.equal(page.queue.disabled, false);
  },

  async "a button isn't replaced while it's pressed, or before its click has come"() {
    for (const [press, release] of [["pointerdown", "pointerup"], ["keydown", "keyup"], ["pointerdown", "lost"]]) {
      const [page, [first]] = await openWithRows(["a", `${press} ${release}`]);
      const rows = page.plan.rows;
      page.plan.dispatchEvent(new Event(press));
      await page.post(`/commands/${first}/cancel`, {});
      page.now += 5000;
      await sleep(200);
      page.window.dispatchEvent(new Event(release));
      page.now += 100;
      await sleep(50);
      assert.equal(page.plan.rows, rows);

      page.now += release === "lost" ? 5000 : 200;
      await until(() => page.shows("1 running, 0 queued"));
    }
  },

  async "the button under the pointer stays there, whatever comes or goes above it"() {
    const [page, [first, second, aimed]] = await openWithRows(["a", "b", "c", "d"]);
    page.plan.pointAt(`cancel-${aimed}`);
    for (const change of [
      () => cancelElsewhere(page, first),
      async () => { await page.submit("new lane", 3_600_000); await until(() => page.shows("new lane")); },
      () => cancelElsewhere(page, second),
      async () => { page.answer = Promise.reject.bind(Promise); page.tick(); await until(() => !page.offline.hidden); },
    ]) {
      page.now += 500;
      await change();
      assert.equal(page.plan.buttonUnderPointer(), `cancel-${aimed}`);
      assert.equal(tap(page, page.plan.pointerY), `cancel-${aimed}`);
    }

    page.now += 500;
    page.plan.pointerY = null;
    page.answer = null;
    page.tick();
    await until(() => !page.plan.style.paddingTop && !page.plan.style.paddingBottom);
  },

  async "no other button takes the place of one that goes from under the pointer"() {
    const [page, [aimed, other]] = await openWithRows(["e", "f"]);
    page.plan.pointAt(`cancel-${aimed}`);
    for (const id of [aimed, other]) {
      await cancelElsewhere(page, id);
      assert.equal(page.plan.buttonUnderPointer(), undefined);
    }

    await page.submit("e", 3_600_000);
    await until(() => page.shows("1 running, 0 queued"));
    assert.equal(page.plan.buttonUnderPointer(), undefined);
    assert.equal(page.plan.querySelector("tr:hover [id]").id, `cancel-${aimed}`);
  },

  async "the focus stays with its command, and doesn't pass to another"() {
    const [page, [first, focused]] = await openWithRows(["g", "h", "i"]);
    page.plan.find(`cancel-${focused}`).focus();
    await cancelElsewhere(page, first);
    assert.equal(page.plan.querySelector(":focus").id, `cancel-${focused}`);
    await cancelElsewhere(page, focused);
    assert.equal(page.plan.querySelector(":focus"), null);
  },

  async "a tap on a button that has just moved does nothing, and the page says so"() {
    const [, [first, second, third]] = await openWithRows(["a", "b", "c"]);
    const page = await openPage({ asSent: true });
    await redraw(page);
    const y = page.plan.middleOf(`cancel-${second}`);
    assert.equal(tap(page, y), `cancel-${second}`);
    page.now += 300;

    await cancelElsewhere(page, first);
    page.now += 100;
    assert.equal(page.plan.buttonAt(y), `cancel-${third}`);
    assert.equal(tap(page, y), undefined);
    assert.ok(!page.moved.hidden);

    page.now += 1000;
    await redraw(page);
    assert.equal(tap(page, page.plan.middleOf(`cancel-${second}`)), `cancel-${second}`);
    assert.ok(page.moved.hidden);
  },

  async "whatever refreshes come between a look and a tap, it stops the command that was seen, or none"() {
    let seed = 1;
    const pick = choices => choices[(seed = seed * 48271 % 2147483647) % choices.length];
    const [page] = await openWithRows(["j", "k", "l", "m"]);
    const buttons = () => page.plan.querySelectorAll("button").map(button => button.id);
    const changes = [
      () => {},
      () => page.submit(pick(["j", "k", `lane ${seed}`]), 3_600_000),
      () => buttons().length > 2 && page.post(`/commands/${pick(buttons()).replace("cancel-", "")}/cancel`, {}),
    ];

    const outcomes = new Set();
    for (let round = 0; round < 60; round++) {
      page.now += 500;
      const seen = pick(buttons());
      const y = page.plan.middleOf(seen);
      let hasStayed = true;
      for (const ms of pick([[0], [499], [0, 499], [200, 200, 99]])) {
        await pick(changes)();
        await redraw(page);
        hasStayed &&= page.plan.buttonAt(y) === seen;
        page.now += ms;
      }

      const [hit, sent] = [page.plan.buttonAt(y), tap(page, y, pick([0, 80, 700]))];
      assert.equal(sent, hasStayed ? seen : undefined, `round ${round}`);
      if (hit) assert.equal(page.moved.hidden, hasStayed);
      outcomes.add(hasStayed ? "sent" : hit ? "ignored" : "missed");
    }

    assert.ok(outcomes.has("sent") && outcomes.has("ignored"));
  },

  async "a key presses the button that has the focus, even if it has just moved"() {
    const [page, [first, focused]] = await openWithRows(["n", "o"]);
    await cancelElsewhere(page, first);
    assert.ok(page.plan.dispatchEvent(eventOn(page.plan.find(`cancel-${focused}`), "click", 0)));
  },

  async "the second half of a double click presses nothing"() {
    const page = await openPage({ hidden: true });
    const isPressed = detail => page.plan.dispatchEvent(Object.assign(new Event("click", { cancelable: true }), { detail }));
    assert.deepEqual([0, 1, 2].map(isPressed), [true, true, false]);
  },
};

process.on("exit", () => server.kill("SIGKILL"));
await startServer();
for (const [name, test] of Object.entries(tests)) {
  console.log(name);
  await test();
  for (const stream of streams) stream.close();
}

process.exit();
