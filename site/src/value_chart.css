/* The bands, the line and the weeks lie over each other, and share these measures. */
.chart { --above: 6.25rem; --plot: 10rem; --below: 1.5rem; position: relative }
.line, .bands { position: absolute; inset-inline: 0; pointer-events: none }

.bands { top: 0; display: flex; height: calc(var(--above) + var(--plot) + var(--below)); overflow: hidden; border-radius: 0.5rem }
.band { flex-basis: 0; min-width: 0; background: color-mix(in oklab, var(--chart-1) 6%, transparent) }
.band:nth-child(2) { background: color-mix(in oklab, var(--chart-1) 12%, transparent) }
.band:nth-child(n + 3) { background: color-mix(in oklab, var(--chart-1) 18%, transparent) }
.band + .band { box-shadow: inset 1px 0 var(--card) }
.band.step-up { box-shadow: inset 2px 0 var(--chart-1) }
.band > * { display: block; margin-inline: 0.6rem 0.1rem; overflow: hidden; text-overflow: ellipsis; white-space: nowrap }
.band b { margin-top: 0.45rem; color: var(--primary-text) }
.band small { color: var(--muted-foreground) }

.line { top: var(--above); width: 100%; height: var(--plot); overflow: visible }
polyline, line { fill: none; stroke: var(--chart-1); stroke-width: 2.5; stroke-linejoin: round; stroke-linecap: round; vector-effect: non-scaling-stroke }
.today { stroke: var(--muted-foreground); stroke-width: 1; stroke-dasharray: 3 5 }

.weeks { position: relative; display: flex }
.week { flex: 1 1 0; min-width: 0; display: flex; flex-direction: column; align-items: center; justify-content: start; gap: 0; height: auto; padding: var(--above) 0 0.5rem; border-radius: 0.5rem; text-align: center }
.week:disabled { opacity: 1; color: inherit; cursor: default }
.week:enabled:hover { background: color-mix(in oklab, var(--chart-1) 8%, transparent) }
.week[aria-pressed=true] { background: none; box-shadow: inset 0 0 0 2px var(--ring) }
.plot { position: relative; width: 100%; height: var(--plot); margin-bottom: calc(var(--below) + 0.5rem) }
.point { position: absolute; left: 50%; width: 0.8rem; height: 0.8rem; translate: -50% -50%; border: 2px solid var(--card); border-radius: 50%; background: var(--chart-1); box-sizing: content-box }
.tag { position: absolute; bottom: 1.15rem; left: 50%; translate: -50%; display: grid; padding: 0.1rem 0.4rem; border-radius: 0.4rem; background: var(--card); line-height: 1.2; white-space: nowrap; font-variant-numeric: tabular-nums }
.best .point { background: var(--coral) }
.best .tag { color: var(--coral); background: var(--coral-soft) }
.when { font-weight: 550; white-space: nowrap }
.size { color: var(--muted-foreground) }
.edge { display: grid; justify-items: center; margin-top: 0.3rem; line-height: 1.3; font-variant-numeric: tabular-nums }

.sparkline { width: 100%; height: 2.75rem; margin-block: 0.5rem; overflow: visible }
.sparkline line { stroke: var(--coral); stroke-width: 11 }

@media (max-width: 40rem) {
  .chart { --above: 5.5rem; --plot: 7rem; font-size: 0.68rem }
  .week, .chart small { font-size: inherit }
  .band > * { margin-inline: 0.3rem 0 }
  .tag { padding-inline: 0.2rem }
}
