# Reviews

## 2027-01-07, of c5b4bef

Two bugs, both seen in the built server. The limit is 10,000 mA throughout, and a command is written
(axis, spike_ma, spike_ms, running_ma, duration_ms).

### Bug 1: a script is told `finished` of a command that then never ran, was stopped, or runs on

**Input.** Queue 9,997 of (m0 to m9 in turn, 8000, 200, 6000, 2592000000). In each case below, one
caller polls `GET /commands/:id`, as README.md tells scripts to, while another sends the change.

| Send | Then | What the poller was told, in order |
|-|-|-|
| (s, 0, 0, 1000, 1000) and (s, 0, 0, 1000, 50) | Cancel the second, 100 ms before its start | `queued`, `running`, `finished` for 140 to 250 ms, and then `canceled` with null for `starts_at` |
| (s, 0, 0, 1000, 1000) | Stop it, 100 ms before its end | `running`, `finished` for 180 to 270 ms, and then `stopped`, with an `ends_at` 100 ms earlier |
| (s, 0, 0, 1000, 1000) | Extend it by 60000, 8 ms before its end | `running`, `finished` for a few ms, and then `running` again |

Each happened in three tries of three, and each change got 200. It doesn't need a long queue. On an
empty rig, with (a, 8000, 20, 1000, 100) and the change sent 1 to 3 ms before its end, 5 stops and
3 extensions of 60 each did the same.

**The right answer.** Either the change comes too late (409, or `stopped` for one that has started),
or no reply shows the start or the end that it prevents. Rule 7 in NOTES.md says that a status is
what the rig is really doing, and that a command is `canceled` only if it hadn't started. A script
that sees `finished` stops polling and goes on to its next step, though the move was never made, was
cut short, or has another minute to run.

### Bug 2: cancels that are sent together miss the 5 s, and some fail

**Input.** Queue 10,000 commands at random on 12 axes, with spikes of 1 to 9 A for 50 to 500 ms, and
then 0.2 to 3 A for 1 to 2 hours. With one script's key, send `POST /commands/:id/cancel` for 9000,
9001 and so on, all at once.

**The right answer.** 200 within 5 s for each. NOTES.md says "A cancel answers within 5 s on a full
queue", with no exception.

**What it did,** on 4 cores, where one cancel alone takes 0.3 s:

| Cancels at once | Answers | The same key's `POST /cancel {"all": true}`, sent 0.5 s later |
|-|-|-|
| 10 | All within 2.8 s | Not tried |
| 20 | 3 took over 5 s, and the last 5.8 s | Not tried |
| 30 | 17 took over 5 s, and the last 11 to 12 s | Answered after 10.3 s |
| 100 | About 90 took over 5 s, and 24 to 28 got 503 after 30 s | Answered after 29.6 s |

So a script that tidies up and then has to stop the rig waits up to half a minute. A stop from
another caller, an operator, still answered within 0.8 s.

### For the owner to decide

NOTES.md or README.md names each of these, so they aren't counted as bugs. Each was tried.

- **Should a motor be stoppable when nothing can be saved?** With writes to the disk failing, stopping
  (a, 0, 0, 6000, 600000) got 507, and it stayed `running`.
- **Should a script be warned of a clock that's behind?** With the clock set back a day, a one-second
  command got 201, and was still `running` ten minutes later. Only the page says why. A clock that
  was a day ahead for two minutes left a one-hour command `finished`. And with a full disk, setting
  the clock back turned `finished` into `running`. These three were on a simulated clock.
- **Should one long wait close the whole rig?** After (a, 0, 0, 6000, 2592000000) and
  (b, 0, 0, 6000, 1000), the eleventh jog of 1 mA for 1 ms is planned for 30 days later.
- **May an extension use an idle axis?** After (a, 0, 0, 6000, 600000), (b, 0, 0, 1000, 60000) and
  (b, 0, 0, 6000, 60000), extending 2 by a second gets 409, though b is then idle for nine minutes.
  This is the open question in NOTES.md.
- **What if the supply is swapped for a weaker one?** With 6 A commands planned, the server won't start
  at 5,000 mA. To cancel them, it has to be started with the old limit, which is no longer true.
- **Should commands from before an upgrade be planned again?** One saved by 3869892 that only waited
  for its own axis still put a new 1 mA jog off for an hour. Two saved by 990ee75, on `x` and on `x`
  with U+200B, stayed `running` together on what is now one axis, and the longer could be extended.

### Tried, with nothing found

- 13,000 random submissions, extensions and cancels, in real time and with kills between them, against
  a model written from NOTES.md. Every start, end, `passed_over` and refusal agreed.
- Four shapes of full queue, one of which ends in the year 2848. A cancel alone took 0.8 s at most,
  and the page and an extension 30 ms.
- 100 extensions from 16 callers at once, and one `Idempotency-Key` sent 32 times, reused for another
  request, and repeated after a kill.
- Odd bodies, ids and zooms, look-alike axis names, and markup in a name or a key's label.
- Strangers, a script on operators' routes, another site's form, a removed operator's key, an event
  stream after a logout, new admins among 130 operators, and data from two earlier releases.

There was no browser, so the page was read as HTML, and its script was read but not run.
