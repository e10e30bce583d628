<style>
  :root { --ink: #1c2430; --faint: #5d6878; --rule: #dde2e9; --alarm: #c0262d;
          --queued: #9dbbe4; --running: #2563c4; --finished: #c3c9d2; --stopped: #d99a9d;
          --spike: #e8830c; }
  html { scrollbar-gutter: stable; }
  body { font: 15px/1.45 system-ui, sans-serif; color: var(--ink); background: #fff;
         max-width: 1040px; margin: 0 auto; padding: 16px 20px 48px; }
  header { display: flex; flex-wrap: wrap; align-items: baseline; justify-content: space-between; }
  h1 { font-size: 22px; }
  h2 { font-size: 16px; margin: 24px 0 6px; }
  .note, label { color: var(--faint); font-size: 13px; }
  .problem { color: var(--alarm); font-weight: 600; }
  /* It's in view wherever the page is scrolled to, and moves no button. */
  #moved { position: fixed; left: 20px; bottom: 0; max-width: min(32em, 55vw); padding: 8px 12px;
           background: #fff; border: 2px solid; }
  nav { margin-top: 16px; }
  .fields { display: flex; flex-wrap: wrap; align-items: end; gap: 10px; }
  .stops { justify-content: space-between; margin-top: 14px; }
  .stops button { color: var(--alarm); font-weight: 600; }
  label { display: grid; gap: 2px; }
  input, button { font: 15px system-ui, sans-serif; padding: 5px 10px; }
  input { width: 8em; }
  table { width: 100%; border-collapse: collapse; font-variant-numeric: tabular-nums; }
  th, td { padding: 3px 10px 3px 0; border-bottom: 1px solid var(--rule); text-align: left; }
  th { color: var(--faint); font-size: 13px; font-weight: 500; }
  th:last-child, td:last-child { padding-right: 0; text-align: right; }
  td button { width: 5.5em; padding: 1px 0; font-size: 13px; }
  tr.running { color: var(--running); font-weight: 600; }
  svg { display: block; width: 100%; }
  svg text { font-size: 12px; fill: var(--faint); }
  svg text.lane { fill: var(--ink); stroke: #fff; stroke-width: 3px; paint-order: stroke; }
  line.grid { stroke: var(--rule); }
  line.now { stroke: var(--ink); }
  line.limit { stroke: var(--alarm); stroke-dasharray: 6 4; }
  path.current { fill: var(--queued); fill-opacity: .6; stroke: var(--running); }
  rect.queued { fill: var(--queued); }
  rect.running { fill: var(--running); }
  rect.finished { fill: var(--finished); }
  rect.stopped { fill: var(--stopped); }
  rect.spike { fill: var(--spike); }
  .key { margin-right: 14px; padding-left: 5px; border-left: 14px solid; }
  .key.queued { border-color: var(--queued); }
  .key.running { border-color: var(--running); }
  .key.finished { border-color: var(--finished); }
  .key.stopped { border-color: var(--stopped); }
  .key.spike { border-color: var(--spike); }
</style>
