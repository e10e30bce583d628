# Motor current budget scheduler

This is an HTTP service for a lab whose motors share one power supply. A motor draws a spike of
current as it starts, and then a steady current while it runs. Operators and their scripts queue
commands for the motors, and the service gives each command the earliest start that keeps the supply
within its limit and is fair to the commands before it. A live page shows the timeline and the current
drawn. The rig is simulated, so the service drives no real motor.

## Trying it

Run these in one shell, from the project's folder. They need curl 7.82 or later.

Start a server for a 10 A supply, with its data in a scratch folder. Then log in, and make a key for a
script. The key is shown only once, so this keeps it in `KEY`, and `rig` sends it with each request.

```sh
stet build
DATA=$(mktemp -d) SUPPLY_LIMIT_MA=10000 ADMIN_NAME=admin ADMIN_PASSWORD='a long password' \
  tmp/main > tmp/server.log 2>&1 &

curl -s -w '\n' --retry 5 --retry-connrefused -c tmp/cookies 127.0.0.1:8080/login \
  --json '{"name": "admin", "password": "a long password"}'
KEY=$(curl -s -b tmp/cookies 127.0.0.1:8080/keys \
  --json '{"label": "scan", "password": "a long password"}' | sed 's/.*"key":"\([^"]*\)".*/\1/')
rig() { curl -s -w '\n' -H "Authorization: Bearer $KEY" "$@"; }
```

Queue a command on axis x, and then one on axis y. Each draws 8 A for its first 200 ms, and 6 A for
the rest of an hour.

```sh
rig 127.0.0.1:8080/commands --json \
  '{"axis": "x", "spike_ma": 8000, "spike_ms": 200, "running_ma": 6000, "duration_ms": 3600000}'
rig 127.0.0.1:8080/commands --json \
  '{"axis": "y", "spike_ma": 8000, "spike_ms": 200, "running_ma": 6000, "duration_ms": 3600000}'
```

The first reply begins `{"id":1,"status":"running"`, and the second `{"id":2,"status":"queued"`. The
supply can't carry both, so y waits for x's current: its `starts_at` is x's `ends_at`. To see the plan,
open http://127.0.0.1:8080 and sign in as `admin`. You can queue and cancel commands there too.

Now give y another 30 s, stop x, and look at y again.

```sh
rig 127.0.0.1:8080/commands/2/extend --json '{"by_ms": 30000}'
rig 127.0.0.1:8080/commands/1/cancel -X POST
rig 127.0.0.1:8080/commands/2
```

The replies show that y's `duration_ms` is 3630000, that x is `stopped`, and that y has moved up and
is `running`. When you've finished, stop the server.

```sh
kill $!
```

For real use, leave `DATA` out, and the data is kept in the folder `data`. `SUPPLY_LIMIT_MA` is always
needed, and the admin's two settings are only needed to add an admin. `HOST` and `PORT` are optional.

## How commands are planned

An *axis* is one motor, and it runs its commands one at a time, in the order they were submitted. A
command's *turn* is the moment from which its own axis no longer holds it back. That's when it's
submitted, or when the command before it on its axis ends, if that's later.

After its turn has come, a command may still have to wait for current. If one that was submitted later
starts during that wait, it *passes* the waiting command, whose `passed_over` counts such passes. No
command is passed more than ten times.

The plan runs on the *rig's time*, which follows the server's clock, but waits if that's set back.

## Before you rely on it

- **One long wait can hold up the whole rig.** Once a waiting command has been passed ten times, every
  new command waits until that one starts, however little current it needs.
- **A stop has to be saved.** If nothing can be saved, it gets 507, and the command runs on.
- **An `Idempotency-Key` belongs to one script's key.** A retry that's sent with another script's key
  is carried out again.
- **A data file that was cut short still opens,** without its last changes. If one of them was a stop,
  that command is running again.
- **After "Stop everything", the page may not list what was stopped.** It lists the last 20 commands to
  finish, and the canceled ones can crowd the stopped one out.
- **The page hasn't been tried in a real browser or on a touch screen.** It ignores the second half of
  a double click only inside the plan, and "Stop axis" and "Stop everything" are outside it.

## Routes

| Route | Who | Does |
|-|-|-|
| `POST /commands` | operator, script | Queues a command |
| `POST /commands/:id/extend` | operator, script | Adds `{"by_ms": 30000}` to one's duration, whoever sent it |
| `POST /commands/:id/cancel` | operator, script | Cancels or stops one, whoever sent it |
| `POST /cancel` | operator, script | Does so for `{"axis": "x"}`, or for `{"all": true}` |
| `GET /commands/:id` | operator, script | Shows one |
| `GET /commands` | operator, script | Lists the unfinished ones, or with `?finished=true` the others. Takes `limit`, and a reply's `next` as `from` |
| `POST /keys`, `GET /keys`, `DELETE /keys/:id` | operator | Manages their scripts' keys |
| `POST /login`, `POST /logout` | operator | Begins or ends a session, which is a cookie |
| `POST /password` | operator | Takes `password` and `new_password` |
| `POST /operators`, `GET /operators`, `DELETE /operators/:id` | admin | Manages operators, and removes earlier admins. A new operator has a `name` and a `password` |

### Queuing

The reply is the command, with its `id`, `status` (`queued`, `running` or `finished`), `starts_at` and
`ends_at`. A command that's over the limit on its own gets 422 `over_limit`. Send an `Idempotency-Key`
header to make a retry safe.

### Extending

An extension adds 1 ms to 30 days to a queued or running command, with no second spike, and the reply
is the command. The duration still counts from the start, so `ends_at` changes only once it outgrows
the spike. Send an `Idempotency-Key`, or a retry adds the time again.

No other command is put off to make room. You get 409 `cannot_extend`, and nothing changes, if:

- the command is over, or would last more than 30 days in all
- the added time would overload the supply, given what's already planned
- the next command on its axis starts, or has its turn, before the new end. Its turn is usually the
  old end, even if it then waits for current, so **extend a command before you queue the next**
- its duration has run out during a longer, lower spike, so that its running current has ended

### Canceling

A cancel makes a queued command `canceled`, with null for `starts_at` and `ends_at`. It makes a
running one `stopped`, and ends it at once. Either gains `canceled_at` and `canceled_by`, and is listed
with the finished ones.

`POST /commands/:id/cancel` replies with the command. A repeat gets the same reply, and a command that
has finished gets 409 `already_finished`. `POST /cancel` replies with `{"canceled": [ids]}`, which may
be empty. On the page, each row has a button, and two more stop an axis or everything.

If you write scripts:

- **A start can come sooner than you were told,** even at once, since any cancel moves the queued
  commands up. It never comes later. So poll a command's `status`, and don't sleep until `starts_at`
  or use another command's length as a delay.
- **Canceling one move leaves the axis's later ones to run,** and they may start that very moment.
  If they depend on it, cancel the whole axis.
- Anyone may cancel your command, so stop waiting on `canceled` and `stopped` as well as `finished`.
- Those three are final, and a command that's `running` is never `queued` or `canceled` afterward,
  unless the server's clock is set back. So a read may wait for a change that's being saved.

### Limits for a busy script

- **Ten cancels of queued commands may be under way at once,** counting everyone's. Each is answered
  within 5 s, even on a full queue. One more gets 429 `too_many_cancels` with `Retry-After`, and
  changes nothing. To drop many commands, cancel their axis.
- **Stopping a running command, an axis or everything is never refused for that,** and answers within
  5 s however many cancels are sent. Stops of one of those three kinds do wait for each other, so to
  stop many motors quickly, stop everything.
- **Each script's key, or operator, may use 100,000 `Idempotency-Key`s in a day.** Past that, queuing
  or extending with a new one gets 429 `too_many`. A cancel or a stop whose key can't be remembered,
  for that reason or for lack of memory, is carried out as though it had none. So a retry of it may
  also stop what has been queued since.
- **Memory is kept free for a stop,** 8 KB for each unfinished command. Queuing or extending gets 507
  `memory` rather than use it, so for a full queue, don't set `STET_MEMORY` below 256M.

### Replacing an admin

1. Restart the server with a new `ADMIN_NAME` and `ADMIN_PASSWORD`. No account may have that name,
   and it mustn't have been `ADMIN_NAME` before. Otherwise no admin is added, and the log warns that
   "no working admin has the admin's name".
2. Log in under it, and find the old admin's `id` with `GET /operators`.
3. Send `DELETE /operators/:id`. Their sessions and keys end, and what they queued still runs.
   Starting with their name again doesn't bring them back.
4. Operators whom they added stay, so remove any whose password they may still know.

An admin can remove any admin who was added before them, and gets 403 for themselves or a later one.
Admins from releases that couldn't remove one count as equally old, so it takes a new one to remove
any of them.

## What's proved, and what's only tested

### Proved

`stet prove` shows that these hold for every input. The first five hold for any change to the stored
plan, even by a route that's added later (src/guarantees.stet).

- **The supply is never overloaded.** From the rig's time on, the total current is within the limit at
  every instant, with each spike counted for its whole length. No command is planned in the rig's past.
- **An axis runs its commands in order,** and never two at once.
- **A new command is planned fairly.** It's given its true turn, it's counted by each command that it
  passes, and no `passed_over` goes over 10.
- **An accepted command stays in the queue until it ends or is canceled.** It keeps its submitter and
  what was asked, except that its duration may grow. Its start and its turn move only at a cancel,
  only while it's queued, and only earlier. Once it's running, its current never rises.
- **A command's stored status is true** at the rig's time, which never goes back and is never moved
  past the clock. A command that has left the queue never comes back, and its cancel isn't undone.

The rest are about the functions that the server calls for each job, most of which are in src/state/.

- **Queuing** refuses a command only if it's over the limit on its own, or the queue or its axis is
  full. The reason is true, and is always the limit if that applies. An accepted command is stored as
  it was asked for, with the earliest start that the rules above allow. So one that only waits for
  its own axis delays other axes only by the current that it draws.
- **Extending** adds just the time that was asked for, and moves nothing. It's refused, and nothing
  changes, exactly when the command isn't queued or running, or would last over 30 days, overload the
  supply, change what it has already drawn, or run past another's turn or start on its axis.
- **Canceling** takes just the unfinished commands that it's for out of the queue, all at one moment,
  and records who did it. If there are none, it changes nothing. The step that then moves one command
  up finds its earliest start and turn, given the commands that were planned ahead of it.
- **Reading** brings a copy of the plan up to the clock's time, and that copy keeps the rules above.
  The home page never draws the plan for a stranger.
- **A new limit** is refused exactly when the plan would exceed it. It's set only as the server starts.

The proofs stop here:

- They don't cover reading a request, finding who sent it, or writing its reply.
- They begin from an empty store, so they don't cover a plan that an earlier release saved. They take
  the store's word for what it saves and finds.
- They don't say that a call ends, or how soon. A change that panics saves nothing.
- They take "the limit" to be the saved one, and "the same axis" to be what `Command.axis_key` says.

### Checked as the server runs

Every change is checked before it's saved, and is refused if a check fails (src/safeguards.stet). The
checks repeat most of the first five rules, and add these, which aren't proved:

- Only a caller who is signed in queues, extends or cancels a command.
- No new start, extension or cancel is before the clock's time.
- After a cancel, each `passed_over` agrees with the new plan. The move itself checks that it takes no
  command's own count over 10.
- A finished command is kept until 100,000 others have finished.

### Only tested

`stet test --scripts` tests the following, and also compares the stored plan with a slow model of the
spec.

- **Planning.** A cancel goes through, moves every queued command up, and stores the new times. A
  refused extension gives the right reason. The queue stops at its size, and the saved limit is
  `SUPPLY_LIMIT_MA`. Axis names, and commands that were saved without a turn, follow NOTES.md.
- **Access.** Each route admits only those who may use it, and a removed admin is shut out. No reply
  gives away the plan to an outsider, or one operator's keys to another.
- **Failures and load.** The plan survives crashes, retries, a full disk and callers who act at once.
  The limits and times for a busy script hold. The largest runs are in slow/, and are run by hand.
- **Replies.** The JSON and the page show the plan as it is, with starts and finishes on time. None
  takes back a status that another gave. The timeline's labels fit and cover nothing, for characters
  up to the width of an emoji.
- **The page's script** refreshes the plan, keeps a button under the pointer, and ignores a tap on one
  that has just moved. That's tested in a stand-in for a browser, with a rough model of the layout
  (test/plan_page.sh, which is skipped without Node). Nothing else tests the page's layout.

NOTES.md has the rules that must always hold, and the choices made where SPEC.md is silent. AGENTS.md
says how to find your way round the code.
