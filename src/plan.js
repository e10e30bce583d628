// Keeps the plan page current. The server draws the plan, and says when it has changed.
const plan = document.getElementById("plan");
const offline = document.getElementById("offline");
let events = null;
let isLoading = false;
let isStale = false;

async function load() {
  const response = await fetch("/plan" + location.search, { signal: AbortSignal.timeout(10000) });
  if (response.status === 401) return location.assign("/");
  if (!response.ok) throw new Error(`the server answered ${response.status}`);
  plan.innerHTML = await response.text();
}

// One request at a time, and at most five a second, however busy the rig is.
async function refresh() {
  isStale = true;
  if (isLoading) return;
  isLoading = true;
  while (isStale) {
    isStale = false;
    offline.hidden = await load().then(() => true, () => false);
    await new Promise(resolve => setTimeout(resolve, 200));
  }
  isLoading = false;
}

// A browser allows few connections to one server, so a hidden tab gives its stream up.
function listen() {
  events?.close();
  if (document.hidden) return;
  events = new EventSource("/plan/events");
  events.addEventListener("changed", refresh);
  events.addEventListener("error", refresh);
}

// Between changes, this moves "now" along, and reopens a stream that the browser has given up on.
setInterval(() => {
  if (document.hidden) return;
  if (events.readyState === EventSource.CLOSED) listen();
  refresh();
}, 2000);

// A double click mustn't run the motor twice.
const queueButton = document.getElementById("queue");
queueButton.form.addEventListener("submit", () => { queueButton.disabled = true; });
addEventListener("pageshow", () => { queueButton.disabled = false; });

document.addEventListener("visibilitychange", listen);
listen();
