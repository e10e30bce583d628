# Notes

## Open questions about the spec
None.

## Rules that must always hold
1. The supply is never overloaded: at every instant, the total current is at or under the limit,
   with each start spike counted for its whole length.
2. A command that's over the limit on its own is refused with 422 `over_limit`, however full the
   queue is, and nothing is queued.
3. An axis runs my commands one at a time, in the order they were submitted.
4. Once a command's turn has come, no more than 10 commands that were submitted after it start
   before it does. A canceled command passes nobody, but a stopped one did start, and counts.
5. A command that was accepted is never lost. Unless someone cancels it, it runs in full, and never
   starts later than any time that I was told.
6. Only the lab's operators and their scripts can queue commands, extend or cancel them, or see the
   plan.
7. A command's status is what the rig is really doing: queued before its start, running until its
   end, and finished after that. One that's canceled is `canceled` if it hadn't started, and
   `stopped` if it had.
8. A command that only waits for its own axis holds up no other axis, except by the current that it
   draws.
9. A removed admin, and their scripts, can neither queue commands nor see the plan. One admin always
   remains.
10. Once I'm told that a command is canceled or stopped, it never draws current again, even after a
    crash. A cancel and its moves are saved together or not at all.
11. A start or a turn moves only when a request really cancels or stops something, and only earlier.
    A running command never moves.
12. The page never stops a command that I didn't aim at. Its live refresh never turns a click on
    another command, or swallows one without saying so.
13. Once I'm told a command's new end, it runs until then, with no break and no second spike, even
    after a crash, unless someone cancels it.
14. A request to extend a command changes nothing if it's refused.
15. A status that I've been told is never taken back. Once I've read `running`, a command is never
    `queued` or `canceled`, and `finished`, `stopped` and `canceled` are final. The one exception is
    a clock that's set back, as below.
16. However busy my script has been, it can still stop a motor.
17. An extension never puts off the turn of the next command on its axis. One that would is refused,
    even if that command then waits for current, and the axis is idle meanwhile.

## Other rules
- A command's turn comes when it's submitted, or when the command before it on its axis ends, if
  that's later. It's passed over by each later command that starts at or after its turn, and before
  its own start. Once 10 have, no new command starts in that stretch, but one may start before the
  stretch and run on into it.
- A command that was saved before turns were recorded counts as having had its turn all along. So it
  can still hold up other axes while it waits for its own.
- `spike_ma` is all that a motor draws during its spike, and the duration includes the spike.
- A spike that's longer than the duration keeps its axis busy until it ends. A spike below the
  running current counts as the running current, and a spike of 0 ms draws nothing.
- A command may start at the very millisecond that another ends. Two that start together don't pass
  each other.
- A cancel takes effect at the rig's time, even in a spike. That's its `canceled_at`, even if the
  clock is behind. The command keeps the `passed_over` that it had, and is listed and kept like one
  that finished then.
- At a cancel, the queued commands are taken once each, in order of planned start, lowest id first in
  a tie. Each gets the earliest start that the rules allow with all the others where they then stand.
- Its turn then comes forward to the end of the command now before it on its axis, but not to before
  the cancel. If it would then be passed over more than 10 times, its turn is the first millisecond
  at which it isn't.
- If the disk can't take a cancel, it gets 507, and the command runs on.
- A cancel counts toward the ten that may be under way if its command is queued as it arrives. The
  page's buttons count too, and the page says so if one is refused. A stop may go ahead of changes
  that were sent before it.
- A read that would show a start or an end that isn't saved yet first waits for the cancels and
  extensions that are under way. One that got 503 `unsure` counts as under way until something else
  is saved. After 30 s, the read gets 504.
- A repeat of an `Idempotency-Key` gets the first reply, so its status is from that time. Once memory
  is half full, a reply of over 2,000 bytes isn't kept, and its repeat gets 409 `already_done`.
- An extension is granted whole or not at all. A command that was saved before turns were recorded
  holds its axis against one only from its start.
- Axes aren't declared, so a mistyped or look-alike name is another motor. A name has 1 to 64
  characters. Its case, outer spaces and invisible characters are ignored, and any run of spaces
  inside it counts as one.
- A name with nothing but spaces and invisible characters gets 400. The empty Braille cell and the
  annotation marks U+FFF9 to U+FFFB count as invisible for that alone. A saved command with such a
  name still runs, in a lane with no label.
- A current is 0 to 1,000,000,000 mA, a duration is 1 ms to 30 days, and a spike lasts up to 30 days.
- The queue holds 10,000 unfinished commands, and 2,000 for one axis. Past that, a command gets 409
  `queue_full` or `axis_full`.
- The 100,000 commands that finished last are kept. An older one gets 404.
- The rig keeps to its plan while the server is down or can't save. If the clock is set back, the rig
  goes back no further than its last saved change, and waits there for the clock to catch up. While
  the clock is over 5 s behind, the plan page says so, and until when. The JSON replies don't.
- The server won't start with a limit that's lower than the unfinished commands need, or with a new
  one that it can't save. A higher limit doesn't bring planned commands forward.
- Nobody can sign up. Every operator and script sees every command, may use any axis, and may extend
  or cancel any command.
- A key outlasts its operator's change of password, and ends when it's revoked or they're removed.
  Commands that were already queued still run.
- An open page goes to the sign-in form as soon as its session ends, and is told of no more changes.
- The page's tables show the next 100 commands and the last 20 finished. Its timeline shows the next
  500, and looks back over 200 at most, not counting canceled ones. The current chart counts every
  command in view, and each of its pixels shows the peak of that stretch of time.
- While a row's button is pressed, the page holds its refresh, for 10 s at most. A refresh keeps the
  row that's under the pointer in place, and leaves a gap if that row has gone. The second half of a
  double click is ignored.
- A tap or a click does nothing if it begins less than half a second after a refresh brought that
  row's button to its place, and the page says so until the next click in the plan. A button that has
  stayed put works at once, as do a key on the focused one, "Stop axis" and "Stop everything".
- The page stops an axis by its typed name, and says so if nothing is queued or running on it. No
  button asks for confirmation.
- A form that's refused with 400, 409 or 422 comes back with the reason, and all that was typed in it.
- The pictures show a stopped command up to its stop, and a canceled one not at all.
- Each lane of the timeline has its axis's whole name above its bars, in lower case and without
  invisible characters. A bar's tooltip has the name as it was typed.
