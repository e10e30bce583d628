# Motor current budget scheduler

An HTTP service that queues motor commands for a simulated rig whose motors share one power supply.
It gives each command the earliest start that keeps the supply within its limit and is fair to the
commands before it. A live page shows the timeline and the current drawn.

## Running it

    stet build
    SUPPLY_LIMIT_MA=10000 ADMIN_NAME=admin ADMIN_PASSWORD='a long password' tmp/main

Open http://127.0.0.1:8080 and sign in, to watch the plan, and to queue and cancel commands.
`SUPPLY_LIMIT_MA` is always needed, and the admin's two settings only to add an admin. `HOST`, `PORT`
and `DATA` (a folder, `data` by default) are optional.

To give a script a key, log in and ask for one. It's shown only once.

    curl -c /tmp/rig-cookies 127.0.0.1:8080/login --json '{"name": "admin", "password": "a long password"}'
    curl -b /tmp/rig-cookies 127.0.0.1:8080/keys --json '{"label": "scan", "password": "a long password"}'

With the reply's `key` in `KEY`, this runs x for 5 s at 2 A, drawing 8 A for the first 200 ms:

    curl -H "Authorization: Bearer $KEY" 127.0.0.1:8080/commands --json \
      '{"axis": "x", "spike_ma": 8000, "spike_ms": 200, "running_ma": 2000, "duration_ms": 5000}'

The reply has the command's `id`, `status` (`queued`, `running` or `finished`), `starts_at` and
`ends_at`. A command that's over the limit on its own gets 422 `over_limit`. Send an
`Idempotency-Key` header to make a retry safe.

| Route | Who | Does |
|-|-|-|
| `POST /commands` | operator, script | Queues a command |
| `POST /commands/:id/extend` | operator, script | Adds `{"by_ms": 30000}` to one's duration, whoever sent it |
| `POST /commands/:id/cancel` | operator, script | Cancels or stops one, whoever sent it |
| `POST /cancel` | operator, script | Does so for `{"axis": "x"}`, or for `{"all": true}` |
| `GET /commands/:id` | operator, script | Shows one |
| `GET /commands` | operator, script | Lists the unfinished ones, or with `?finished=true` the others. Takes `limit`, and a reply's `next` as `from` |
| `POST /keys`, `GET /keys`, `DELETE /keys/:id` | operator | Manages their scripts' keys |
| `POST /login`, `POST /logout` | operator | Begins or ends a session, which is a cookie |
| `POST /password` | operator | Takes `password` and `new_password` |
| `POST /operators`, `GET /operators`, `DELETE /operators/:id` | admin | Manages operators, and removes earlier admins. A new operator has a `name` and a `password` |

### Extending

    curl -H "Authorization: Bearer $KEY" 127.0.0.1:8080/commands/1/extend --json '{"by_ms": 30000}'

This adds 1 ms to 30 days to a queued or running command, with no second spike, and replies with the
command. The duration still counts from the start, so `ends_at` changes only once it outgrows the
spike. Send an `Idempotency-Key`, or a retry adds the time again.

No other command is put off to make room. You get 409 `cannot_extend`, and nothing changes, if:

- the command is over, or would last more than 30 days in all
- the added time would overload the supply, given what's already planned
- the next command on its axis starts, or has its turn, before the new end. Its turn is usually the
  old end, even if it then waits for current, so **extend a command before you queue the next**
- its duration has run out during a longer, lower spike, so that its running current has ended

### Canceling

    curl -H "Authorization: Bearer $KEY" -X POST 127.0.0.1:8080/commands/1/cancel
    curl -H "Authorization: Bearer $KEY" 127.0.0.1:8080/cancel --json '{"axis": "x"}'

The first replies with the command. A queued one becomes `canceled`, with null for `starts_at` and
`ends_at`, and a running one becomes `stopped` and ends at once. Either gains `canceled_at` and
`canceled_by`, and is listed with the finished ones. A repeat gets the same reply, and a command that
has finished gets 409 `already_finished`. The second replies with `{"canceled": [ids]}`, which may be
empty. On the page, each row has a button, and two more stop an axis or everything.

If you write scripts:

- **A start can come sooner than you were told,** even at once, since any cancel moves the queued
  commands up. It never comes later. So poll a command's `status`, and don't sleep until `starts_at`
  or use another command's length as a delay.
- **Canceling one move leaves the axis's later ones to run,** and they may start that very moment.
  If they depend on it, cancel the whole axis.
- Anyone may cancel your command, so stop waiting on `canceled` and `stopped` as well as `finished`.
- Those three are final, and a command that's `running` is never `queued` or `canceled` afterward,
  unless the server's clock is set back. So a read may wait for a change that's being saved.

### Limits for a busy script

- **Ten cancels of queued commands may be under way at once,** counting everyone's. Each is answered
  within 5 s, even on a full queue. One more gets 429 `too_many_cancels` with `Retry-After`, and
  changes nothing. To drop many commands, cancel their axis.
- **Stopping a running command, an axis or everything is never refused for that,** and answers within
  5 s however many cancels are sent. Stops of one of those three kinds do wait for each other, so to
  stop many motors quickly, stop everything.
- **Each script's key, or operator, may use 100,000 `Idempotency-Key`s in a day.** Past that, queuing
  or extending with a new one gets 429 `too_many`. A cancel or a stop whose key can't be remembered,
  for that reason or for lack of memory, is carried out as though it had none. So a retry of it may
  also stop what has been queued since.
- **Memory is kept free for a stop,** 8 KB for each unfinished command. Queuing or extending gets 507
  `memory` rather than use it, so for a full queue, don't set `STET_MEMORY` below 256M.

### Replacing an admin

1. Restart the server with a new `ADMIN_NAME` and `ADMIN_PASSWORD`. No account may have that name,
   and it mustn't have been `ADMIN_NAME` before. Otherwise no admin is added, and the log warns that
   "no working admin has the admin's name".
2. Log in under it, and find the old admin's `id` with `GET /operators`.
3. Send `DELETE /operators/:id`. Their sessions and keys end, and what they queued still runs.
   Starting with their name again doesn't bring them back.
4. Operators whom they added stay, so remove any whose password they may still know.

An admin can remove any admin who was added before them, and gets 403 for themselves or a later one.
Admins from releases that couldn't remove one count as equally old, so it takes a new one to remove
any of them.

NOTES.md has the rules, and the choices made where the spec is silent.

## What's proved, and what isn't

A command's *turn* comes when it's submitted, or when the one before it on its axis ends, if that's
later. Its `passed_over` counts the later commands that start between its turn and its own start.
The *rig's time* follows the clock, but waits if the clock is set back.

**Proved of the stored plan,** for every route and job, including any that's added later
(src/guarantees.stet):

- From the rig's time on, the total current is within the limit at every instant, with each spike
  counted for its whole length. No command is added in the rig's past.
- A command starts only after the earlier ones on its axis have ended, so no motor is driven by two.
- A new command is given its true turn, and each new command that passes it is counted. No
  `passed_over` goes over 10. That the counts are still true after a cancel is only checked.
- A command keeps its submitter and what was asked, except that its duration may grow. It stays in the
  queue until it ends or is canceled. Once it has left, it never comes back, and its cancel isn't
  undone.
- An extension changes one unfinished command's duration, and no start, turn or `passed_over`. It
  doesn't change what that command has already drawn, or run past another's turn on its axis.
- No change makes a running motor's current rise again.
- A command's turn and start move only while it's queued, and only when something is canceled. They
  only get earlier, and aren't moved into the rig's past.
- Its stored status is `queued` before its start, `running` until its end and `finished` from then on,
  by the rig's time. If it's canceled first, it's `canceled` or `stopped`, by whether it had started.
- The rig's time never goes back, and is never moved past the clock.

**Proved of the functions that the server calls** (src/state.stet, on top of src/plan.stet,
src/replan.stet and src/supply.stet):

- A command that's over the limit on its own is refused for that reason, however full the queue is,
  and isn't queued. Any other is accepted, unless the queue or its axis is full, and is then refused
  for a reason that's true.
- An accepted command is stored as it was asked for, with the first start that the rules above allow.
  So a command that only waits for its own axis delays other axes only by the current that it draws.
- An extension adds just the time that was asked for. It's refused exactly when the command isn't
  queued or running, would last over 30 days, or would break one of the rules above, and then nothing
  changes. Which reason is given is only tested.
- A cancel takes just the unfinished commands that it's for out of the queue, all at one moment, and
  records who did it. If there are none, it changes nothing.
- The step that moves one command up after a cancel finds its earliest start and turn, given the
  commands that were planned ahead of it. That a cancel does this for every queued command, and
  stores the new times, is only tested.
- A new limit is refused exactly when the plan would exceed it. The limit is set only as the server
  starts.
- Bringing a copy of the stored plan up to the clock's time, as each read does, keeps the rules above.
- The home page never draws the plan for a stranger.

**Where the proofs stop.**

- They don't say that one reply agrees with the next. That rests on reads waiting for the cancels
  and extensions that are under way, which is only tested.
- They don't cover reading a request, finding who sent it, or writing its reply.
- They begin from an empty store, so they don't cover a plan that an earlier release saved.
- They take the store's word for what it saves and finds.
- They don't say that a call ends, or how soon. A change that panics saves nothing.
- They take "the limit" to be the saved one, and "the same axis" to be whatever `Command.axis_key`
  says.

**Checked on every saved change** (src/safeguards.stet), which is refused if a check fails: most of
the first list again, and these, which aren't proved:

- Only a caller who is signed in queues, extends or cancels a command.
- No new start, extension or cancel is before the clock's time.
- After a cancel, each `passed_over` agrees with the new plan. The move itself checks that it takes no
  command's own count over 10.
- A finished command is kept until 100,000 others have finished.

**Only tested:**

- Who may do what, that a removed admin is shut out, and that no reply gives away the plan or another
  operator's keys.
- Surviving crashes, retries and a full disk, and callers who submit, extend or cancel at once.
- That a cancel goes through, and the limits and times that are given above for a busy script.
- That no reply or page takes back a status that another gave.
- That the saved limit is `SUPPLY_LIMIT_MA`, and that the queue stops at its size.
- Which names are accepted, and which name the same axis.
- How commands that were saved without a turn are counted.
- The JSON replies, that they show starts and finishes on time, and the page's HTML and pictures, with
  its notice about the clock.
- That the stored plan agrees with a slow model of the spec, extensions and cancels included.

The page's script, src/plan.js, is tested against the built server in a stand-in for a browser
(test/plan_page.sh, which is skipped without Node). That includes keeping a button under the pointer,
and ignoring a tap on one that has just moved, in a rough model of the layout. The timeline's labels
are tested to fit and to cover nothing, for characters up to the width of an emoji. Nothing else
tests the page's layout.
