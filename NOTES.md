# Notes

## Open questions about the spec
None.

## Rules that must always hold
README.md says what a turn, a pass and the rig's time are.

1. **The supply is never overloaded.** At every instant, the total current is at or under the limit,
   with each start spike counted for its whole length. A command that's over the limit on its own is
   refused with 422 `over_limit`, however full the queue is, and nothing is queued.
2. **An axis runs my commands one at a time,** in the order they were submitted.
3. **No axis starves.** Once a command's turn has come, no more than 10 commands that were submitted
   after it start before it does. A canceled command passes nobody, but a stopped one did start, and
   counts.
4. **A command that only waits for its own axis holds up no other axis,** except by the current that
   it draws.
5. **A time that I've been told is kept,** even after a crash. An accepted command is never lost.
   Unless someone cancels it, it starts no later than I was told, and runs in full, with any extension
   and with no break or second spike. A running command never moves. A start or a turn moves only
   when a request really cancels or stops something, and only earlier. So an extension that would put
   off the next turn on its axis is refused, even if the axis would then be idle.
6. **A change is made whole or not at all.** That goes for an extension, which changes nothing if it's
   refused, and for a cancel together with the moves that it causes.
7. **A status is what the rig is really doing, and is never taken back.** A command is `queued` before
   its start, `running` until its end, and `finished` after that. A cancel makes it `canceled` if it
   hadn't started and `stopped` if it had, and once I'm told so, it never draws current again, even
   after a crash. Once I've read `running`, it's never `queued` or `canceled`, and `finished`,
   `stopped` and `canceled` are final. Only a clock that's set back can take a status back, as below.
8. **However busy my script has been, it can still stop a motor.**
9. **The page never stops a command that I didn't aim at.** Its live refresh never turns a click on
   another command, or swallows one without saying so.
10. **Only the lab's operators and their scripts** can queue, extend or cancel commands, or see the
    plan. That shuts out a removed admin and their scripts too. One admin always remains.

## Other rules

### Commands
- `spike_ma` is all that a motor draws during its spike, and the duration includes the spike.
- A spike that's longer than the duration keeps its axis busy until it ends. A spike below the
  running current counts as the running current, and a spike of 0 ms draws nothing.
- A current is 0 to 1,000,000,000 mA, a duration is 1 ms to 30 days, and a spike lasts up to 30 days.
- The queue holds 10,000 unfinished commands, and 2,000 for one axis. Past that, a command gets 409
  `queue_full` or `axis_full`.
- The 100,000 commands that finished last are kept. An older one gets 404.
- `GET /commands` lists the lowest id first, and with `?finished=true` the highest. Its `limit` is 1
  to 1,000, and 100 by default.

### Axis names
- Axes aren't declared, so anyone may use any name, and a mistyped or look-alike one is another motor.
- A name has 1 to 64 characters. Its case, outer spaces and invisible characters are ignored, and any
  run of spaces inside it counts as one.
- A name with nothing but spaces and invisible characters gets 400. The empty Braille cell and the
  annotation marks U+FFF9 to U+FFFB count as invisible for that alone.

### Turns and passing
- A later command that starts at the very moment of another's turn passes it, if that one has to wait.
  One that starts before that turn doesn't, and may run on into the wait even after ten passes.
- A command may start at the very millisecond that another ends. Two that start together don't pass
  each other.
- A command that was saved before turns were recorded counts as having had its turn all along. So it
  can hold up other axes while it waits for its own, and it holds its axis against an extension only
  from its start.

### Canceling
- A cancel takes effect at the rig's time, even in a spike. That's its `canceled_at`, even if the
  clock is behind. The command is listed and kept like one that finished then, with the `passed_over`
  that it had.
- At a cancel, the queued commands are taken once each, in order of planned start, lowest id first in
  a tie. Each gets the earliest start that the rules allow with all the others where they then stand.
- Its turn then comes forward to the end of the command now before it on its axis, but not to before
  the cancel. If it would then be passed over more than 10 times, its turn is the first millisecond
  at which it isn't.
- A cancel counts toward the ten that may be under way if its command is queued as it arrives. The
  page's buttons count too, and the page says so if one is refused. A stop may go ahead of changes
  that were sent before it.

### Reads and retries
- A read that would show a start or an end that isn't saved yet first waits for the cancels and
  extensions that are under way. One that got 503 `unsure` counts as under way until something else
  is saved. After 30 s, the read gets 504.
- A repeat of an `Idempotency-Key` gets the first reply, so its status is from that time. Once memory
  is half full, a reply of over 2,000 bytes isn't kept, and its repeat gets 409 `already_done`.
- A different request with the same `Idempotency-Key` gets 409 `key_reused`.

### Restarts and the clock
- The rig keeps to its plan while the server is down or can't save.
- If the clock is set back, the rig goes back no further than its last saved change, and waits there
  for the clock to catch up. While the clock is over 5 s behind, the plan page alone says so, and
  until when.
- The server won't start with a limit that's lower than the unfinished commands need, or with a new
  one that it can't save.

### Accounts
- Nobody can sign up. Every operator and script sees every command.
- A script's key outlasts its operator's change of password, and ends when it's revoked or they're
  removed.
- An open page goes to the sign-in form as soon as its session ends, and is told of no more changes.

### What the page shows
- Its tables show the next 100 commands and the last 20 finished, with the latest to end first. Its
  timeline shows the next 500, and looks back over 200 at most, not counting canceled ones.
- The pictures show the whole plan, or the next 1 to 1,000,000,000 seconds that `ahead` asks for. They
  show a stopped command up to its stop, and a canceled one not at all.
- The current chart counts every command in view, and each of its pixels shows the peak of that
  stretch of time.
- Each lane of the timeline has its axis's whole name above its bars, in lower case and without
  invisible characters. A bar's tooltip has the name as it was typed.

### The page's buttons and forms
- While a row's button is pressed, the page holds its refresh, for 10 s at most. A refresh keeps the
  row that's under the pointer in place, and leaves a gap if that row has gone.
- A tap or a click on a row's button does nothing if it begins less than half a second after a
  refresh brought the button to its place, and the page says so until the next click in the plan.
- The page stops an axis by its typed name, and says so if nothing is queued or running on it. No
  button asks for confirmation.
- A form that's refused with 400, 409 or 422 comes back with the reason, and all that was typed in it.
