@import "stet/look";

/* The page's colors are worked out from the blue of deep water. Coral marks the best week. */
@palette { color: #0b6478 }

:root {
  --radius: 0.5rem;
  --coral: light-dark(#c2410c, #fb9468);
  --coral-soft: light-dark(#fff1e8, #3a2318);
}

.account a { max-width: 34vw; overflow: hidden; text-overflow: ellipsis; white-space: nowrap }
.flow > .stats { margin-block: 1.5rem }
.list > li { align-items: center; column-gap: 0.75rem }
.stats > div > dd:first-of-type { font-size: clamp(1.1rem, 2.6vw, 1.5rem) }
form > p { margin-block: 0 }
.short-form { max-width: 28rem }

/* Signing in */
.welcome { display: grid; grid-template-columns: repeat(auto-fit, minmax(min(24rem, 100%), 1fr)); align-items: center; min-height: 100dvh }
.welcome > .sign-in { width: calc(100% - 2rem); margin-block: 2rem }
.pitch { align-self: stretch; display: grid; align-content: center; gap: 1rem; padding: clamp(1.5rem, 6vw, 5rem); color: #fff; background: linear-gradient(160deg, #0b6478, #07323f); font-size: 1.125rem }
.pitch > svg { width: 3.5rem; height: 3.5rem; color: #fb9468 }
.pitch h1 { margin: 0; font-size: clamp(1.9rem, 4vw, 3rem); line-height: 1.1; color: inherit }
.pitch ol { display: grid; gap: 0.4rem; margin: 0; padding-inline-start: 1.4rem }
.pitch small { color: #c3dfe6 }
.sign-in { width: 100%; max-width: 24rem; margin-inline: auto }
.signed-out { visibility: hidden }
.sign-in-again { width: 26rem; border: 0; background: none; box-shadow: none }
.sign-in-again[open] { display: grid; gap: 1rem }
.sign-in-again > .row { order: -1 }
.sign-in-again::backdrop { background: var(--background) }
fieldset[name=code] { display: contents }

/* Prices */
.price-table { max-width: 44rem }
.price-table .varies { white-space: normal }
.price-editor { max-width: 44rem }
.grade-rows { display: grid; gap: 0.5rem }
.grade-row { display: grid; grid-template-columns: 1fr 1fr 1fr 2.25rem; gap: 0.5rem; align-items: start }
.grade-row > * { min-width: 0 }
.grade-row input { width: 100%; min-width: 0 }

/* Forms */
.field { display: grid; gap: 0.25rem; align-content: start }
.field-pair { display: grid; grid-template-columns: repeat(auto-fit, minmax(11rem, 1fr)); gap: 1rem }
.grade-fields { display: grid; gap: 0.75rem; overflow-wrap: anywhere }
.grade-fields .field { grid-template-columns: minmax(0, 1fr) 7rem; align-items: center; gap: 0 0.75rem }
.grade-fields label { display: contents }
.grade-fields input { grid-area: 1 / 2 / 3; width: 100%; min-width: 0; text-align: end }
.grade-fields .muted { grid-area: 2 / 1 }
.grade-fields .field-error { grid-column: 1 / -1 }
.form-dialog { width: 34rem }

/* A farm's ponds */
.pond-cards { display: grid; grid-template-columns: repeat(auto-fill, minmax(min(19rem, 100%), 1fr)); gap: 1rem; margin: 0; padding: 0; list-style: none }
.pond-card { position: relative; display: flex; flex-direction: column; gap: 0.75rem }
.pond-card:hover { border-color: var(--ring) }
.pond-card h2 { margin: 0; font-size: 1.125rem; overflow-wrap: anywhere }
.pond-card h2 a { color: inherit; text-decoration: none }
.pond-card h2 a::after { content: ""; position: absolute; inset: 0 }
.pond-card p { margin: 0 }
.pond-card .figure { font-size: 1.75rem; font-weight: 650; line-height: 1.15; font-variant-numeric: tabular-nums }
.pond-card .verdict { margin-top: auto; padding-top: 0.75rem; border-top: 1px solid var(--border); font-weight: 550 }

/* One pond */
h1 { overflow-wrap: anywhere }
.panels { display: grid; grid-template-columns: minmax(0, 3fr) minmax(0, 2fr); gap: 1rem; align-items: start }
.forecast h2 { font-size: 1.5rem }
.footnote { max-width: none; margin-block: 0; font-size: 0.85rem }
tr:has(.best-week) { --row-background: var(--coral-soft) }
.week-table { min-width: 0 }
.edge-mark { font-size: 0.75rem; line-height: 1.3 }
.panel-top { display: flex; align-items: center; justify-content: space-between; gap: 1rem }
.card h2 { margin: 0 }
.sample-form { display: grid; grid-template-columns: 1fr 1fr auto; gap: 0.75rem; align-items: start }
.sample-form > button { margin-top: 1.6rem }
.facts { display: grid; margin: 0 }
.facts > div { display: flex; align-items: baseline; justify-content: space-between; gap: 1rem; padding-block: 0.6rem; border-top: 1px solid var(--border) }
.facts > div:first-child { border-top: 0 }
.facts dt { color: var(--muted-foreground); font-weight: 400 }
.facts dd { margin: 0; font-weight: 550; text-align: end; overflow-wrap: anywhere; font-variant-numeric: tabular-nums }
.private { display: flex; align-items: center; gap: 0.5rem; color: var(--muted-foreground); font-size: 0.85rem }

@media (max-width: 52rem) {
  .panels { grid-template-columns: minmax(0, 1fr) }
  .sample-form { grid-template-columns: 1fr 1fr }
  .choice > button { width: 100% }
  .sample-form > button { grid-column: 1 / -1; margin-top: 0 }
}

/* Requests */
.choice p, .harvest-banner p { margin: 0 }
.harvest-banner { display: flex; flex-wrap: wrap; align-items: center; gap: 0.75rem 1rem; background: var(--muted) }
.harvest-banner > div:first-child { flex: 1 1 18rem; display: grid; gap: 0.35rem; justify-items: start; overflow-wrap: anywhere }
.harvest-banner .badge { background: var(--card) }
.harvest-banner:is(.status-waiting, .status-awaiting, .status-disputed) { background: var(--warning-soft) }
.harvest-banner.status-confirmed { background: var(--success-soft) }
.history { display: grid; gap: 1rem; margin: 0; padding: 0; list-style: none }
.history li { display: grid; gap: 0.15rem; margin: 0; padding-inline-start: 0.85rem; border-inline-start: 3px solid var(--border); overflow-wrap: anywhere }
.history li:last-child { border-color: var(--chart-1) }
.history p { margin: 0; white-space: pre-line }
.statement { display: grid; grid-template-columns: minmax(0, 1fr); gap: 0.5rem; min-width: 0 }
.statement p { margin: 0; overflow-wrap: anywhere; white-space: pre-line }
.statement tbody tr:last-child { font-weight: 650 }
.history .statement { margin-block: 0.25rem }

/* A grade's name gives way, so that no figure is cut off on a phone. */
:is(.statement, .confirmed-grades) td.wrap { min-width: 0; overflow-wrap: anywhere }
:is(.statement, .confirmed-grades) :is(th, td) { padding-inline: 0.25rem }

@media (max-width: 40rem) {
  :is(.statement, .confirmed-grades) table { font-size: 0.8rem }
}

/* On a phone, the table of weeks keeps only the columns that the chart doesn't show. */
@media (max-width: 40rem) {
  .week-table tr > :is(:nth-child(-n + 4):not(:first-child), :nth-child(6), :nth-child(8)) { display: none }
  .edge-mark { white-space: normal }
}
