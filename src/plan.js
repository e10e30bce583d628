// Keeps the plan page current. The server draws the plan, and says when it has changed.
const plan = document.getElementById("plan");
const offline = document.getElementById("offline");
const moved = document.getElementById("moved");
let events = null;
let isLoading = false;
let isStale = false;
let heldUntil = 0;
let pressedAt = 0;
let arrivals = new Map();  // When a refresh brought each row's button to its place, by its id.

const pause = ms => new Promise(resolve => setTimeout(resolve, ms));

async function load() {
  const response = await fetch("/plan" + location.search, { signal: AbortSignal.timeout(10000) });
  if (response.status === 401) return location.assign("/");
  if (!response.ok) throw new Error(`the server answered ${response.status}`);
  return response.text();
}

// One request at a time, and at most five a second, however busy the rig is.
async function refresh() {
  isStale = true;
  if (isLoading) return;
  isLoading = true;
  while (isStale) {
    isStale = false;
    const html = await load().catch(() => null);
    while (performance.now() < heldUntil) await pause(50);
    draw(html);
    await pause(200);
  }
  isLoading = false;
}

// The focus stays on the same command's button, and its row stays under the pointer.
function draw(html) {
  const focusedId = plan.querySelector(":focus")?.id;
  const aimedId = plan.querySelector("tr:hover [id]")?.id;
  const aimed = rowOf(aimedId);
  const [index, box] = [aimed?.rowIndex, aimed?.getBoundingClientRect()];
  const places = placesOfButtons();

  offline.hidden = html !== null;
  if (html) plan.innerHTML = html;
  if (focusedId) document.getElementById(focusedId)?.focus({ preventScroll: true });
  plan.style.paddingTop = plan.style.paddingBottom = "";
  if (aimed) keepAt(box, rowOf(aimedId) ?? addGap(aimedId, index, box.height));
  noteArrivals(places);
}

function placesOfButtons() {
  return new Map([...plan.querySelectorAll("button")].map(button => [button.id, button.getBoundingClientRect()]));
}

// A scroll is rounded, so a row that's kept in place may still shift by a pixel or so.
function noteArrivals(oldPlaces) {
  arrivals = new Map([...placesOfButtons()].map(([id, { top, left }]) => {
    const was = oldPlaces.get(id);
    const hasMoved = !was || Math.abs(top - was.top) > 2 || Math.abs(left - was.left) > 2;
    return [id, hasMoved ? performance.now() : arrivals.get(id)];
  }));
}

function rowOf(id) {
  return id && document.getElementById(id)?.closest("tr");
}

// Scrolls `row` to where `box` is. The padding makes up for what the page can't scroll.
function keepAt(box, row) {
  const middle = ({ top, height }) => top + height / 2;
  const drift = () => middle(row.getBoundingClientRect()) - middle(box);
  plan.style.paddingBottom = "100vh";
  scrollBy(0, drift());
  plan.style.paddingTop = `${Math.max(-drift(), 0)}px`;
}

// Stands in for a row that has gone from under the pointer, so that no other button comes there.
function addGap(id, index, height) {
  const list = document.getElementById("unfinished");
  const table = list.querySelector("table") ?? list.appendChild(document.createElement("table"));
  const row = table.insertRow(Math.min(index, table.rows.length));
  row.style.height = `${height}px`;
  const textContent = "This command has left the list.";
  Object.assign(row.insertCell(), { id, colSpan: 9, className: "note", textContent });
  return row;
}

// A button that's replaced during a press never gets its click, which may come a moment after the
// release. The hold ends by itself, in case the page never hears of a release.
for (const name of ["pointerdown", "keydown"]) {
  plan.addEventListener(name, () => {
    pressedAt = performance.now();
    heldUntil = pressedAt + 10000;
  });
}
for (const name of ["pointerup", "pointercancel", "keyup", "contextmenu", "blur"]) {
  addEventListener(name, () => { heldUntil = Math.min(heldUntil, performance.now() + 300); });
}

plan.addEventListener("click", event => {
  // By the second half of a double click, another command's button may be there.
  if (event.detail > 1) return event.preventDefault();

  // A press on a button that had only just come was aimed at what was there before. A key, whose
  // click has no count, is aimed by the focus.
  const aimedAt = performance.now() < heldUntil ? pressedAt : performance.now();
  const isTooSoon = event.detail !== 0 && aimedAt - (arrivals.get(event.target.id) ?? -Infinity) < 500;
  moved.hidden = !isTooSoon;
  if (isTooSoon) event.preventDefault();
});

// A browser allows few connections to one server, so a hidden tab gives its stream up.
function listen() {
  events?.close();
  if (document.hidden) return;
  events = new EventSource("/plan/events");
  events.addEventListener("changed", refresh);
  events.addEventListener("error", refresh);
}

// Between changes, this moves "now" along, and reopens a stream that the browser has given up on.
setInterval(() => {
  if (document.hidden) return;
  if (events.readyState === EventSource.CLOSED) listen();
  refresh();
}, 2000);

// A double click mustn't run the motor twice.
const queueButton = document.getElementById("queue");
queueButton.form.addEventListener("submit", () => { queueButton.disabled = true; });
addEventListener("pageshow", () => { queueButton.disabled = false; });

document.addEventListener("visibilitychange", listen);
listen();
