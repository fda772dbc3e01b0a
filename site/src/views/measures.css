.measures { position: relative }
.chart { width: 100%; height: clamp(252px, 32vh, 380px); cursor: crosshair; touch-action: pan-y }
.chart.with-odds { height: clamp(300px, 36vh, 440px) }

/* The figures lie over the chart's empty left quarter, each in its measure's row. */
.readout { position: absolute; inset: 0 75% 0 0; display: grid; grid-auto-rows: 1fr; gap: 0; margin: 0; pointer-events: none }
.readout > div { display: grid; align-content: center; padding-left: 18px }
dt { color: var(--faint); font-size: .75rem; font-weight: 600; letter-spacing: .08em; text-transform: uppercase }
dd { margin: 0; font-variant-numeric: tabular-nums }
.here { font-family: var(--font-heading); font-size: 1.6rem; line-height: 1.15 }
.average { color: var(--faint); font-size: .8rem }

.switch { display: flex; flex-wrap: wrap; align-items: center; gap: 4px 10px; padding: 8px 18px 4px; color: var(--faint); font-size: .8rem }

.legend { display: grid; grid-template-columns: repeat(3, 1fr) auto; gap: 6px 12px; margin: 0; padding: 8px 18px; color: var(--faint); font-size: .8rem; line-height: 1.25; list-style: none }
.legend li, .signs span { display: flex; align-items: center; gap: 7px; margin: 0 }
.legend b { margin-right: 3px; color: var(--student) }
.legend small { display: block; font-size: .75rem }
.legend i { flex: none; width: 22px; border-top: 2px solid var(--student) }
.legend .dashed { border-top-style: dashed }
.figures { color: var(--ink) }
.figures, .doubts { font-variant-numeric: tabular-nums }
.legend .signs { display: grid; gap: 0; font-size: .75rem }
.bar i { border-top: 6px solid #ffffff66 }
.whisker i { width: 6px; height: 11px; margin-inline: 8px; border-block: 1px solid; background: linear-gradient(var(--faint) 0 0) center / 2px 100% no-repeat }

@media (min-width: 1061px) and (max-height: 800px) {
  .chart { height: clamp(228px, 50vh - 97px, 256px) }
  .legend { padding-block: 3px }
}

@container (width < 960px) {
  .legend { grid-template-columns: repeat(auto-fit, minmax(250px, 1fr)) }
}

@container (width < 640px) {
  .readout { position: static; grid-auto-flow: column; align-items: start; padding: 6px 0; border-bottom: 1px solid var(--line) }
  .readout > div { padding-left: 12px }
  .here { font-size: 1.1rem }
  .switch button { min-height: 40px }
  dt, .average { font-size: .68rem; letter-spacing: 0 }
}
