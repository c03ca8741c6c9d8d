.chart { display: grid; grid-template-columns: auto minmax(0, 1fr); gap: 0.6rem; margin-block: 0.5rem }
.ticks { display: flex; flex-direction: column; justify-content: space-between; text-align: end }
.ticks span { color: var(--muted-foreground); font-size: 0.8rem; line-height: 0 }
svg { width: 100%; height: 14rem; overflow: visible }
line, polyline { vector-effect: non-scaling-stroke; fill: none }
.rule { stroke: var(--border) }
polyline { stroke: var(--series); stroke-width: 2.5; stroke-linejoin: round }
.dot { stroke: var(--series); stroke-width: 9; stroke-linecap: round }

.legend { display: flex; flex-wrap: wrap; gap: 0.3rem 1.1rem; padding: 0; list-style: none; font-size: 0.875rem }
.legend li { display: flex; align-items: center; gap: 0.4rem; margin: 0; overflow-wrap: anywhere }
.legend li::before { content: ""; flex: none; width: 0.7rem; height: 0.7rem; border-radius: 50%; background: var(--series) }

.series-1 { --series: var(--chart-1) }
.series-2 { --series: var(--chart-2) }
.series-3 { --series: var(--chart-3) }
.series-4 { --series: var(--chart-4) }
.series-5 { --series: var(--chart-5) }
.series-6 { --series: var(--chart-6) }
.series-7 { --series: var(--chart-7) }
.series-8 { --series: var(--chart-8) }
