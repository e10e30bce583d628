# Reviews

## 2027-01-07, of c5b4bef

Two bugs, both seen in the built server. The limit is 10,000 mA throughout, and a command is written
(axis, spike_ma, spike_ms, running_ma, duration_ms).

### Bug 1: a script is told `finished` of a command that then never ran, was stopped, or runs on

**Input.** Queue 9,997 of (m0 to m9 in turn, 8000, 200, 6000, 2592000000). In each case below, one
caller polls `GET /commands/:id`, as README.md tells scripts to, while another sends the change.

| Send | Then | What the poller was told, in order |
|-|-|-|
| (s, 0, 0, 1000, 1000) and (s, 0, 0, 1000, 50) | Cancel the second, 100 ms before its start | `queued`, `running`, `finished` for 140 to 250 ms, and then `canceled` with null for `starts_at` |
| (s, 0, 0, 1000, 1000) | Stop it, 100 ms before its end | `running`, `finished` for 180 to 270 ms, and then `stopped`, with an `ends_at` 100 ms earlier |
| (s, 0, 0, 1000, 1000) | Extend it by 60000, 8 ms before its end | `running`, `finished` for a few ms, and then `running` again |

Each happened in three tries of three, and each change got 200. It doesn't need a long queue. On an
empty rig, with (a, 8000, 20, 1000, 100) and the change sent 1 to 3 ms before its end, 5 stops and
3 extensions of 60 each did the same.

**The right answer.** Either the change comes too late (409, or `stopped` for one that has started),
or no reply shows the start or the end that it prevents. Rule 7 in NOTES.md says that a status is
what the rig is really doing, and that a command is `canceled` only if it hadn't started. A script
that sees `finished` stops polling and goes on to its next step, though the move was never made, was
cut short, or has another minute to run.

### Bug 2: cancels that are sent together miss the 5 s, and some fail

**Input.** Queue 10,000 commands at random on 12 axes, with spikes of 1 to 9 A for 50 to 500 ms, and
then 0.2 to 3 A for 1 to 2 hours. With one script's key, send `POST /commands/:id/cancel` for 9000,
9001 and so on, all at once.

**The right answer.** 200 within 5 s for each. NOTES.md says "A cancel answers within 5 s on a full
queue", with no exception.

**What it did,** on 4 cores, where one cancel alone takes 0.3 s:

| Cancels at once | Answers | The same key's `POST /cancel {"all": true}`, sent 0.5 s later |
|-|-|-|
| 10 | All within 2.8 s | Not tried |
| 20 | 3 took over 5 s, and the last 5.8 s | Not tried |
| 30 | 17 took over 5 s, and the last 11 to 12 s | Answered after 10.3 s |
| 100 | About 90 took over 5 s, and 24 to 28 got 503 after 30 s | Answered after 29.6 s |

So a script that tidies up and then has to stop the rig waits up to half a minute. A stop from
another caller, an operator, still answered within 0.8 s.

### For the owner to decide

NOTES.md or README.md names each of these, so they aren't counted as bugs. Each was tried.

- **Should a motor be stoppable when nothing can be saved?** With writes to the disk failing, stopping
  (a, 0, 0, 6000, 600000) got 507, and it stayed `running`.
- **Should a script be warned of a clock that's behind?** With the clock set back a day, a one-second
  command got 201, and was still `running` ten minutes later. Only the page says why. A clock that
  was a day ahead for two minutes left a one-hour command `finished`. And with a full disk, setting
  the clock back turned `finished` into `running`. These three were on a simulated clock.
- **Should one long wait close the whole rig?** After (a, 0, 0, 6000, 2592000000) and
  (b, 0, 0, 6000, 1000), the eleventh jog of 1 mA for 1 ms is planned for 30 days later.
- **May an extension use an idle axis?** After (a, 0, 0, 6000, 600000), (b, 0, 0, 1000, 60000) and
  (b, 0, 0, 6000, 60000), extending 2 by a second gets 409, though b is then idle for nine minutes.
  This is the open question in NOTES.md.
- **What if the supply is swapped for a weaker one?** With 6 A commands planned, the server won't start
  at 5,000 mA. To cancel them, it has to be started with the old limit, which is no longer true.
- **Should commands from before an upgrade be planned again?** One saved by 3869892 that only waited
  for its own axis still put a new 1 mA jog off for an hour. Two saved by 990ee75, on `x` and on `x`
  with U+200B, stayed `running` together on what is now one axis, and the longer could be extended.

### Tried, with nothing found

- 13,000 random submissions, extensions and cancels, in real time and with kills between them, against
  a model written from NOTES.md. Every start, end, `passed_over` and refusal agreed.
- Four shapes of full queue, one of which ends in the year 2848. A cancel alone took 0.8 s at most,
  and the page and an extension 30 ms.
- 100 extensions from 16 callers at once, and one `Idempotency-Key` sent 32 times, reused for another
  request, and repeated after a kill.
- Odd bodies, ids and zooms, look-alike axis names, and markup in a name or a key's label.
- Strangers, a script on operators' routes, another site's form, a removed operator's key, an event
  stream after a logout, new admins among 130 operators, and data from two earlier releases.

There was no browser, so the page was read as HTML, and its script was read but not run.

## 2027-01-07, of bd226eb

A second look at the same code, where the first didn't go. One more bug, a small one. Bugs 1 and 2
weren't tried again.

### Bug 3: every ordinary restart says that the admin's account doesn't work

**Input.** Start the server with README.md's line, stop it, and start it with the same line:

    SUPPLY_LIMIT_MA=10000 ADMIN_NAME=admin ADMIN_PASSWORD='a long password' tmp/main

**The right answer.** No warning, since `admin` can still log in and add operators. It isn't just the
library's way of starting: a build of 3869892 gives none for the same steps.

**What it did.** It logged this, as it does at each restart under a replacement admin's name too:

    app: WARNING: no working admin has the admin's name. A member has it or once had it, so it isn't added again. To add an admin, give a new name

That's false, and tells the owner to add an admin whom they don't need. The very same line is the only
warning when replacing an admin really fails, as when `ADMIN_NAME` is an operator's name.

### For the owner to decide

The first three are the server library's ways, so they aren't counted as bugs. Each was seen in the
built server, and neither README.md nor NOTES.md mentions it.

- **Should an `Idempotency-Key` ever keep a motor from stopping?** A script sent 100,000 commands with
  one each, which is a day's work at 1.2 a second. Its stop of (big, 0, 0, 6000, 600000) and its
  `{"all": true}`, each with the header, then got 429, and the motor ran on. `Retry-After` was nearly
  a day, and the limit outlasted a restart. With memory full (`STET_MEMORY=128M`, and the longest
  names), such a stop sometimes got 507. Without the header, a stop worked in both cases.
- **Should a retry be safe across a change of script key?** One command with one `Idempotency-Key`,
  sent with each of an operator's two keys, was queued twice.
- **Should the server start on a data file that was cut short?** Stop (a, 0, 0, 6000, 3600000), kill
  the server, and cut the last 100 bytes of records off data/state.1, as a bad copy might. The server
  starts, with a line in its log, and the command is `running` again.
- **Should the page show what "Stop everything" stopped?** After 25 of (z, 0, 0, 6000, 60000), its
  last 20 finished are all `canceled`. The one move that was cut off midway has no row.

Two more need a real browser, and there was none:

- **Can a tap on a touch screen stop the wrong command?** A refresh keeps a row in place only under a
  hovering pointer. In the tests' stand-in with no hover, someone else's cancel put command 3's button
  where 2's had been.
- **Can a double click on a row's button press "Stop everything"?** This is from reading alone. The
  first click loads the page again, presumably scrolled to its top, and both buttons are at the right
  edge. The second half of a double click is ignored only inside the plan, which that button isn't.

### Tried, with nothing found

- 114,000 submissions, extensions and cancels from 16 scripts at once, most of commands a few ms long,
  with retries through 19 kills and shutdowns. None was lost or done twice, and none started later
  than it was told. What ran kept to the limit and to each axis's order at every millisecond.
- 250 random plans at five zooms. The current drawn, each pixel of the chart, and which commands have
  a bar or a button all agreed with a model built from the JSON replies.
- A full history of 100,000, with 10,000 more that were canceled together, or that finished while
  nothing could be saved. Four more shapes of full queue, with up to 9,991 axes or with nearly every
  command passed over 10 times, where a cancel took 0.5 s at most.
- Revoking a key or removing an operator while they queue, cancel and make keys, and a new password.
- A second server on the same data, and data that was damaged, linked, or replaced while in use.
- A lower and a higher limit under a running plan, odd text in the forms, other sites' cookies, a
  list's `next` after a restart, and the timing of the page's events after a cancel and an extension.
