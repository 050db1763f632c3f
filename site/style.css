@import "stet/look";

@palette { color: #1f4e79; gray: cool }

:root {
  --spacing: 3.75px;
  --radius: 7px;
  --paid: color-mix(in oklab, var(--primary) 60%, var(--background));
  --due: var(--success-mark);
  --held: light-dark(#eba63a, #e2a84b);
  --rejected: light-dark(#d4503f, #ef7b6b);
  --track: var(--accent);
}

body { background: var(--sidebar) }
main.flow { max-width: 84rem }

.code { font-weight: 600; white-space: nowrap }
.amount { font-variant-numeric: tabular-nums; white-space: nowrap }
.badges { display: inline-flex; flex-wrap: wrap; gap: 0.25rem; vertical-align: middle }

/* A bar is a track with colored lengths along it. */
.bar { display: flex; height: 0.6rem; border-radius: 3px; background: var(--track); overflow: hidden }
.bar > * { flex: none; background: var(--fill); transition: width 0.25s }
.paid { --fill: var(--paid) }
.due { --fill: var(--due) }
.held { --fill: var(--held) }

.totals { display: grid; gap: 0.75rem }
.totals dl { display: flex; flex-wrap: wrap; gap: 0.5rem 2.75rem; margin: 0 }
.totals dt { color: var(--muted-foreground); font-size: 0.85rem }
.totals dd { margin: 0; font-size: 1.5rem; font-weight: 650; font-variant-numeric: tabular-nums }
.totals :is(.paid, .due, .held) dt::before {
  content: "";
  display: inline-block;
  width: 0.6rem;
  height: 0.6rem;
  margin-inline-end: 0.4rem;
  border-radius: 2px;
  background: var(--fill);
}

@media (prefers-reduced-motion: reduce) {
  .bar > * { transition: none }
}
