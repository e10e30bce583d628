# Motor current budget scheduler

An HTTP service that queues motor commands for a simulated rig whose motors share one power supply.
It gives each command the earliest start that keeps the supply within its limit and is fair to the
commands before it. A live page shows the timeline and the current drawn.

## Running it

    stet build
    SUPPLY_LIMIT_MA=10000 ADMIN_NAME=admin ADMIN_PASSWORD='a long password' tmp/main

Open http://127.0.0.1:8080 and sign in, to watch the plan and queue commands. `SUPPLY_LIMIT_MA` is
always needed, and the admin's two settings only the first time. `HOST`, `PORT` and `DATA` (a
folder, `data` by default) are optional.

To give a script a key, log in and ask for one. It's shown only once.

    curl -c /tmp/rig-cookies 127.0.0.1:8080/login --json '{"name": "admin", "password": "a long password"}'
    curl -b /tmp/rig-cookies 127.0.0.1:8080/keys --json '{"label": "scan", "password": "a long password"}'

With the reply's `key` in `KEY`, this runs x for 5 s at 2 A, drawing 8 A for the first 200 ms:

    curl -H "Authorization: Bearer $KEY" 127.0.0.1:8080/commands --json \
      '{"axis": "x", "spike_ma": 8000, "spike_ms": 200, "running_ma": 2000, "duration_ms": 5000}'

The reply has the command's `id`, `status` (`queued`, `running` or `finished`), `starts_at` and
`ends_at`. A command that's over the limit on its own gets 422 `over_limit`. Send an
`Idempotency-Key` header to make a retry safe.

| Route | Who | Does |
|-|-|-|
| `POST /commands` | operator, script | Queues a command |
| `GET /commands/:id` | operator, script | Shows one |
| `GET /commands` | operator, script | Lists the unfinished ones, or with `?finished=true` the others. Takes `limit`, and a reply's `next` as `from` |
| `POST /keys`, `GET /keys`, `DELETE /keys/:id` | operator | Manages their scripts' keys |
| `POST /login`, `POST /logout` | operator | Begins or ends a session, which is a cookie |
| `POST /password` | operator | Takes `password` and `new_password` |
| `POST /operators`, `GET /operators`, `DELETE /operators/:id` | admin | Manages operators. A new one has a `name` and a `password` |

NOTES.md has the rules, and the choices made where the spec is silent.

## What's proved, and what isn't

**Proved** of the planner (src/plan.stet and src/supply.stet), whatever unfinished commands it's given:

- A plan that's within the limit stays within it at every instant when a command is added, with each
  spike counted for its whole length.
- It refuses a command exactly when that would exceed the limit on its own, and then changes nothing.
- A new command starts only after the earlier ones on its axis have ended.
- Each time a command is passed over is counted, and no count goes over 10.
- No earlier command is moved, and the new one gets the first start that those rules allow.

**Checked on every saved change** (src/safeguards.stet), since carrying the plan between the store
and the planner isn't proved: the limit, each axis's order, the counts of passes, and that no command
is moved, or dropped before it ends.

**Only tested:** which spellings name the same axis, starting and finishing on time, the size of the
queue, surviving crashes and retries, callers who submit at once, who may do what, and the HTML and
pictures of the page. The stored plan is also compared with a slow model of the spec. The page's
script, src/plan.js, has no automated test.
