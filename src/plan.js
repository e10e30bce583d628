// Keeps the plan page current. The server draws the plan, and says when it has changed.
const plan = document.getElementById("plan");
const offline = document.getElementById("offline");
const moved = document.getElementById("moved");
const queueButton = document.getElementById("queue");

const requestTimeoutMs = 10_000;
const minRefreshGapMs = 200;      // At most five refreshes a second, however busy the rig is.
const idleRefreshMs = 2000;
const pressPollMs = 50;
const maxPressMs = 10_000;        // In case the page never hears of a release.
const clickAfterReleaseMs = 300;  // How long after a release its click may come.
const reactionMs = 500;           // How long a person takes to notice that a button has moved.
const maxDriftPx = 2;             // A scroll is rounded, so a row that's kept in place may shift.

// Guarding clicks

// The latest press in the plan, of a pointer or a key. It's under way until its click has had time
// to come.
class Press {
  #beganAt = 0;
  #endsAt = 0;

  begin() {
    this.#beganAt = performance.now();
    this.#endsAt = this.#beganAt + maxPressMs;
  }

  release() { this.#endsAt = Math.min(this.#endsAt, performance.now() + clickAfterReleaseMs); }
  isUnderWay() { return performance.now() < this.#endsAt; }

  // When a click that comes now was aimed.
  aimedAt() { return this.isUnderWay() ? this.#beganAt : performance.now(); }
}

// When each row's button came to its place.
class Arrivals {
  #timesById = new Map();

  // Runs `redraw`, and notes the buttons that it adds or moves.
  watch(redraw) {
    const oldPlaces = placesOfButtons();
    redraw();
    this.#timesById = new Map([...placesOfButtons()].map(([id, { top, left }]) => {
      const was = oldPlaces.get(id);
      const hasMoved = !was || Math.abs(top - was.top) > maxDriftPx || Math.abs(left - was.left) > maxDriftPx;
      return [id, hasMoved ? performance.now() : this.#timesById.get(id)];
    }));
  }

  hadJustCome(id, time) { return time - (this.#timesById.get(id) ?? -Infinity) < reactionMs; }
}

function placesOfButtons() {
  return new Map([...plan.querySelectorAll("button")].map(button => [button.id, button.getBoundingClientRect()]));
}

// Stops the clicks that weren't meant. Returns the function that every redraw has to go through.
function guardClicks() {
  const press = new Press();
  const arrivals = new Arrivals();
  for (const name of ["pointerdown", "keydown"]) plan.addEventListener(name, () => press.begin());
  for (const name of ["pointerup", "pointercancel", "keyup", "contextmenu", "blur"]) {
    addEventListener(name, () => press.release());
  }

  plan.addEventListener("click", event => {
    // By the second half of a double click, another command's button may be there.
    if (event.detail > 1) return event.preventDefault();

    // A press on a button that had only just come was aimed at what was there before. A key, whose
    // click has no count, is aimed by the focus.
    const isTooSoon = event.detail !== 0 && arrivals.hadJustCome(event.target.id, press.aimedAt());
    moved.hidden = !isTooSoon;
    if (isTooSoon) event.preventDefault();
  });

  // A button that's replaced during a press never gets its click.
  return async function redrawSafely(redraw) {
    while (press.isUnderWay()) await pause(pressPollMs);
    arrivals.watch(redraw);
  };
}

// A double click mustn't run the motor twice.
function guardQueueButton() {
  queueButton.form.addEventListener("submit", () => { queueButton.disabled = true; });
  addEventListener("pageshow", () => { queueButton.disabled = false; });
}

// Drawing

// The focus stays on the same command's button, and its row stays under the pointer. `html` is null
// if the server didn't answer.
function draw(html) {
  const focusedId = plan.querySelector(":focus")?.id;
  const aimedId = plan.querySelector("tr:hover [id]")?.id;
  const aimed = rowOf(aimedId);
  const [index, box] = [aimed?.rowIndex, aimed?.getBoundingClientRect()];

  offline.hidden = html !== null;
  if (html) plan.innerHTML = html;
  if (focusedId) document.getElementById(focusedId)?.focus({ preventScroll: true });
  plan.style.paddingTop = plan.style.paddingBottom = "";
  if (aimed) keepAt(box, rowOf(aimedId) ?? addGap(aimedId, index, box.height));
}

function rowOf(id) {
  return id && document.getElementById(id)?.closest("tr");
}

// Scrolls `row` to where `box` is. The padding makes up for what the page can't scroll.
function keepAt(box, row) {
  const middle = ({ top, height }) => top + height / 2;
  const drift = () => middle(row.getBoundingClientRect()) - middle(box);
  plan.style.paddingBottom = "100vh";
  scrollBy(0, drift());
  plan.style.paddingTop = `${Math.max(-drift(), 0)}px`;
}

// Stands in for a row that has gone from under the pointer, so that no other button comes there.
function addGap(id, index, height) {
  const list = document.getElementById("unfinished");
  const table = list.querySelector("table") ?? list.appendChild(document.createElement("table"));
  const row = table.insertRow(Math.min(index, table.rows.length));
  row.style.height = `${height}px`;
  const textContent = "This command has left the list.";
  Object.assign(row.insertCell(), { id, colSpan: 9, className: "note", textContent });
  return row;
}

// Refreshing

function pause(ms) {
  return new Promise(resolve => setTimeout(resolve, ms));
}

async function load() {
  const response = await fetch("/plan" + location.search, { signal: AbortSignal.timeout(requestTimeoutMs) });
  if (response.status === 401) return location.assign("/");
  if (!response.ok) throw new Error(`the server answered ${response.status}`);
  return response.text();
}

// Loads the plan whenever it may have changed, one request at a time, and gives it to `show`.
function keepRefreshing(show) {
  let events = null;
  let isLoading = false;
  let isStale = false;

  async function refresh() {
    isStale = true;
    if (isLoading) return;
    isLoading = true;
    while (isStale) {
      isStale = false;
      await show(await load().catch(() => null));
      await pause(minRefreshGapMs);
    }
    isLoading = false;
  }

  // A browser allows few connections to one server, so a hidden tab gives its stream up.
  function listen() {
    events?.close();
    if (document.hidden) return;
    events = new EventSource("/plan/events");
    events.addEventListener("changed", refresh);
    events.addEventListener("error", refresh);
  }

  // Between changes, this moves "now" along, and reopens a stream that the browser has given up on.
  setInterval(() => {
    if (document.hidden) return;
    if (events.readyState === EventSource.CLOSED) listen();
    refresh();
  }, idleRefreshMs);

  document.addEventListener("visibilitychange", listen);
  listen();
}

// Starting

guardQueueButton();
const redrawSafely = guardClicks();
keepRefreshing(html => redrawSafely(() => draw(html)));
