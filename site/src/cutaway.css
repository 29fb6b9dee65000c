svg { width: 100%; max-height: 10.5rem; color: var(--cream) }
svg > path { fill: none; stroke-linecap: round }

.waiting { stroke: #59606b; stroke-width: 1.1 }
.upright { stroke: var(--cream); stroke-width: 2.4 }
.falling { stroke: var(--amber); stroke-width: 2.4 }
.hub { fill: #262a30; stroke: #7a818c; stroke-width: 1.5 }
.spokes { stroke: #7a818c; stroke-width: 2.5 }
.axle { fill: var(--brass) }
.catch { stroke: var(--brass); stroke-width: 3 }
.label { fill: var(--cream); font-size: 10.5px; font-weight: 700; text-anchor: middle }
.note { fill: #c9a65f; font-size: 12px }
.figure { color: var(--amber) }

p { text-align: center; font-variant-numeric: tabular-nums }
