.delivered { --mark: light-dark(#7cc79a, #3f8f63) }
.confirmed { --mark: var(--chart-1) }
.waiting { --mark: light-dark(#efb75e, #b9852f) }
.legend { display: inline-flex; align-items: center; gap: 0.4rem; color: var(--muted-foreground); font-size: 0.85rem }
.legend i { width: 0.7rem; height: 0.7rem; border-radius: 0.2rem; background: var(--mark) }

ol { display: grid; gap: 0.5rem; margin: 0; padding: 0; list-style: none }
li { display: grid; grid-template-columns: 5.5rem minmax(0, 1fr) 19rem; align-items: center; gap: 0.25rem 1rem; margin: 0 }
li div { font-variant-numeric: tabular-nums }
li p { margin: 0 }
li span { color: var(--muted-foreground) }
svg { width: 100%; height: 1rem; border-radius: 0.25rem; background: var(--muted) }
rect { fill: var(--mark) }

@media (max-width: 46rem) {
  li { grid-template-columns: auto minmax(0, 1fr); gap: 0.15rem 0.5rem }
  li div { font-size: 0.8rem; text-align: end }
  svg { grid-area: 2 / 1 / 3 / 3; height: 0.5rem }
}
