# Notes

## Open questions about the spec
- **Is a start spike drawn on top of the running current?** Taken as no: `spike_ma` is all that the
  motor draws during its spike, as a datasheet's inrush figure is. If the lab's figures are the extra
  current alone, callers have to send the sum, or the plan counts too little.
- **Does the duration include the spike?** Taken as yes: both are counted from the start.
- **How many later commands may pass one?** The spec fixes no number. It's 10, and a command is
  passed even while it only waits for its own axis. So a long wait on one axis does, after ten
  commands, hold up the others.
- **Should a command be cancelable?** The spec has no such thing, so it isn't. A mistyped duration
  has to run its course.

## Rules that must always hold
1. The supply is never overloaded: at every instant, the total current is at or under the limit,
   with each start spike counted for its whole length.
2. A command that's over the limit on its own is refused, and nothing is queued.
3. An axis runs my commands one at a time, in the order they were submitted.
4. No command is passed over by more than 10 commands that were submitted after it.
5. A command that was accepted is never lost, and starts at the time that I was told.
6. Only the lab's operators and their scripts can queue commands or see the plan.
