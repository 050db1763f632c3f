@import "stet/look";

@palette { color: #1f4e79; gray: cool }

:root {
  --spacing: 3.75px;
  --radius: 7px;
  --paid: light-dark(#7290ae, #6f95bd);
  --due: var(--success-mark);
  --held: light-dark(#eba63a, #e2a84b);
  --credited: light-dark(#a48bd0, #9f88cf);
  --rejected: light-dark(#d4503f, #ef7b6b);
  --unbilled: light-dark(#a9dcbb, #35624a);
  --track: var(--accent);
}

body { background: var(--sidebar) }
.shell > header, main.flow { padding-inline: max(1rem, (100vw - 82rem) / 2) }
main.flow { max-width: none; padding-top: 1.25rem }
.alert { max-width: none }
.twin + .twin { display: block }
main.flow > * { margin-block: 0 1rem }

.tools { --gap: 0.15rem; flex-wrap: nowrap }

.code { font-weight: 600; white-space: nowrap }
.amount { font-variant-numeric: tabular-nums; white-space: nowrap }
.badges { display: inline-flex; flex-wrap: wrap; gap: 0.25rem; vertical-align: middle }

/* A bar is a track with colored lengths along it. */
.bar { display: flex; height: 0.6rem; border-radius: 3px; background: var(--track); overflow: hidden }
.bar > * { flex: none; background: var(--fill); transition: width 0.25s }
.credited { --fill: var(--credited) }
.paid { --fill: var(--paid) }
.due { --fill: var(--due) }
.held { --fill: var(--held) }

.totals { display: grid; gap: 0.75rem }
.totals dl { display: flex; flex-wrap: wrap; gap: 0.5rem 2.75rem; margin: 0 }
.totals dt { color: var(--muted-foreground); font-size: 0.85rem }
.totals dd { margin: 0; font-size: 1.5rem; font-weight: 650; font-variant-numeric: tabular-nums }
.totals :is(.credited, .paid, .due, .held) dt::before, .uses > *::before {
  content: "";
  display: inline-block;
  width: 0.6rem;
  height: 0.6rem;
  margin-inline-end: 0.4rem;
  border-radius: 2px;
  background: var(--fill);
}

.numeric { text-align: end; font-variant-numeric: tabular-nums }

.sample-bar { --gap: 0.4rem 0.5rem }
.sample-bar p { margin: 0 }
.sample-bar .small { border: 1px solid var(--border); background: var(--card) }
.sample-bar .small:hover { background: var(--selected) }

.invoice-header { display: grid; grid-template-columns: 2fr 1fr 1fr 1fr; gap: 0.75rem 1rem }
.invoice-header :is(label, input) { min-width: 0; width: 100%; max-width: none; margin: 0 }

.outcome { display: flex; flex-wrap: wrap; align-items: end; gap: 1rem 3rem }
.outcome .totals { flex: 1 1 26rem }
.posting { display: grid; flex: 0 1 27rem; justify-items: end; gap: 0.5rem; margin-inline-start: auto }
.posting p { margin: 0; text-align: end }
.posting p:not(.danger) { color: var(--muted-foreground) }
button.primary kbd { color: inherit; background: none; border-color: currentColor; box-shadow: none; opacity: 0.85 }

/* The grid has ruled cells, and the columns that the page works out are shaded. */
.lines {
  position: relative;
  max-height: max(15rem, 42vh);
  overflow: auto;
  scroll-padding-block-start: 2.25rem;
  border: 1px solid var(--border);
  border-radius: var(--radius);
}
.lines table { width: 100%; min-width: 68rem; table-layout: fixed; border-collapse: separate; border-spacing: 0 }
.lines table:focus { outline: 0 }
.lines :is(th, td) {
  box-sizing: border-box;
  height: 2.25rem;
  padding: 0 0.6rem;
  border: solid var(--border);
  border-width: 0 1px 1px 0;
  overflow: hidden;
  text-overflow: ellipsis;
  white-space: nowrap;
  vertical-align: middle;
}
.lines :is(th, td):last-child { border-inline-end: 0 }
.lines tbody tr:last-of-type td { border-bottom: 0 }
.lines th { position: sticky; top: 0; z-index: 2; width: 8.5% }
.lines th:nth-child(2) { width: 21% }
.lines th:is(:nth-child(3), :nth-child(6)) { width: 7% }
.lines th:nth-child(4) { width: 5.5% }
.lines th:last-child { width: auto }
.lines th, .lines td.worked { background-color: var(--muted) }
.lines td { position: relative; cursor: cell; user-select: none }
.lines:focus-within td[aria-selected="true"] { background-color: var(--selected) }
.lines td.is-current { outline: 1px solid var(--input); outline-offset: -1px }
.lines:focus-within td.is-current { outline: 2px solid var(--ring); outline-offset: -2px }
.lines td input {
  position: absolute;
  inset: 2px;
  width: calc(100% - 4px);
  height: auto;
  min-height: 0;
  padding: 0 calc(0.6rem - 2px);
  border: 0;
  border-radius: 0;
  outline: 0;
  box-shadow: none;
  background: var(--card);
  text-align: inherit;
}
.lines .badges { padding-block: 0.25rem }
.lines .badge { margin: 0 }
.offers { min-width: 17rem; text-align: start; white-space: nowrap }
.lines .hint { color: var(--muted-foreground); font-style: italic }
.lines .slip { color: var(--destructive); text-decoration: underline wavy }

.panels { display: grid; grid-template-columns: minmax(0, 2fr) minmax(0, 1fr); align-items: start; gap: 1rem }
.panels .card { --gap: 0.65rem }
.panels > .stack { --gap: 1rem }
.panels h2, .credit-notes h2 { margin: 0; font-size: 1.05rem }

.order h2 a { color: inherit }
.panels :is(h2, h3) .muted { font-size: 0.9rem; font-weight: 400 }
.order h3 { margin: 0 0 0.5rem; font-size: 0.95rem }
.panels .bar > * { box-shadow: inset -1px 0 var(--card) }
.others { --fill: var(--paid) }
.own { --fill: var(--due) }
.unbilled { --fill: var(--unbilled) }
.rejected { --fill: var(--rejected) }

.items tr:has(.is-keyed) { --row-background: var(--selected) }
.items td:first-child { white-space: normal }
.items :is(th, td):last-child { padding-inline-start: 1rem }
.items .bar { min-width: 4.5rem }

.lots ul { display: grid; grid-template-columns: auto auto minmax(6rem, 13rem) 1fr; gap: 0.35rem 1rem; margin: 0; padding: 0 }
.lots li { display: grid; grid-column: 1 / -1; grid-template-columns: subgrid; align-items: center; margin: 0 }
.lots li .bar { background: none }
.panels p { margin: 0 }
.uses { display: flex; flex-wrap: wrap; gap: 0 1rem }

.holds ul { display: grid; margin: 0; padding: 0; list-style: none }
.holds li { display: grid; gap: 0.3rem; margin: 0; padding-block: 0.7rem; border-top: 1px solid var(--border) }
.holds li:last-child { padding-bottom: 0 }
.holds li > div { display: flex; align-items: center; gap: 0.5rem }
.holds li .amount { margin-inline-start: auto; font-weight: 600 }
.holds li p { margin: 0; color: var(--muted-foreground) }

.run { padding-top: 0.5rem; border-top: 1px solid var(--border) }
.run .row { --gap: 0.15rem }
.run h3 { margin: 0; font-size: 1rem }
.run ul { margin: 0.25rem 0 0; padding: 0 }
.run li { display: flex; gap: 0.5rem; margin: 0.15rem 0 0 }
.run li .amount { margin-inline-start: auto }

.sums { margin: 0; padding: 0 }
.sums li { display: flex; justify-content: space-between; gap: 0.5rem; margin: 0.15rem 0 0 }
.sums .net { font-weight: 600 }
.deductions { max-width: 26rem }
.panels .deductions { padding-top: 0.5rem; border-top: 1px solid var(--border) }
.deductions h3 { margin: 0 0 0.25rem; font-size: 1rem }

.fields { display: grid; grid-template-columns: repeat(auto-fit, minmax(9rem, 1fr)); gap: 0.75rem 1rem }
.fields :is(label, input, select) { min-width: 0; width: 100%; max-width: none; margin: 0 }

dialog.entry { width: min(46rem, 100vw - 2rem); max-width: none }
.entry form { max-width: none }
.entry :is(h2, p, ul) { margin: 0 }
.entry footer .remove { margin-inline-end: auto }

/* These are rows of fields under one row of headings. */
.field-rows { display: grid; align-items: center; gap: 0.4rem 0.6rem }
.field-rows > div { display: grid; grid-column: 1 / -1; grid-template-columns: subgrid; align-items: center }
.field-rows .headings { color: var(--muted-foreground); font-size: 0.9rem }
.field-rows :is(input, select):not([type="checkbox"]) { min-width: 0; width: 100% }
.field-rows small { display: block }
.tallies { grid-template-columns: minmax(0, 1fr) 6rem 8.5rem 7rem }
.credit-rows { grid-template-columns: minmax(0, 1fr) 6rem 8.5rem 7rem auto }
.credit-rows > div > :last-child { justify-self: center }
dialog.wide-entry { width: min(56rem, 100vw - 2rem) }
.order-items { grid-template-columns: 8rem minmax(0, 1fr) 7rem 6.5rem 6.5rem 6.5rem auto }
.foreseen { --gap: 0.5rem }
.foreseen h3 { margin: 0; font-size: 0.95rem }
.foreseen .totals dl { column-gap: 1.5rem }
.foreseen .totals dd { font-size: 1.1rem }
.clearances { padding: 0; list-style: none }

.books .choices { display: grid; gap: 0.5rem }
.books .choices button { justify-content: start }

dialog.help { width: min(54rem, 100vw - 2rem); max-width: none; padding-bottom: 0 }
.help .columns { --gap: 1rem 3rem }
.help .stack { --gap: 0.6rem; align-content: start }
.help :is(h2, p, ol, dl) { margin: 0 }
.help h2 { font-size: 1.05rem }
.help h2:not(:first-child) { margin-top: 0.75rem }
.help li + li { margin-top: 0.5rem }
/* Close has the focus, and would otherwise scroll the help to its end. */
.help footer { position: sticky; bottom: 0; padding-block: 0.75rem; background: inherit }

@media (width < 70rem) {
  .panels { grid-template-columns: minmax(0, 1fr) }
  .panels > .stack:has(.holds) { order: -1 }
  .tools .wide-only { display: none }
}

@media (width < 44rem) {
  .invoice-header { grid-template-columns: 1fr 1fr }
  .lines table { min-width: 52rem; font-size: 0.9rem }
  .lines th { width: 10% }
  .lines th:nth-child(2) { width: 11% }
  .lines th:is(:nth-child(3), :nth-child(4), :nth-child(6)) { width: 7.5% }
  .lines :is(th, td) { padding-inline: 0.3rem }
  .totals dl { column-gap: 1.25rem }
  .totals dd { font-size: 1.15rem }
  .posting kbd.shortcut { display: none }
  .lots ul { grid-template-columns: auto auto 1fr }
  .lots .uses { grid-column: 1 / -1 }
  .tallies { grid-template-columns: 1fr 1.4fr 1fr }
  .credit-rows { grid-template-columns: 1fr 8.25rem 1.2fr min-content; column-gap: 0.4rem }
  .tallies > div > :first-child { grid-column: 1 / -1 }
  .tallies .headings > :first-child, .order-items > .headings { display: none }
  .order-items { grid-template-columns: repeat(3, 1fr) auto; row-gap: 1rem }
  .order-items > div { row-gap: 0.4rem }
  .order-items > div > :nth-child(2) { grid-column: span 3 }
  .order-items > div > :nth-child(6) { grid-column: 1 / span 3 }
}

@media (prefers-reduced-motion: reduce) {
  .bar > * { transition: none }
}
