.art { display: grid; grid-template: 100% / 100%; place-items: center; flex: none; background: color-mix(in oklab, var(--tint) 20%, var(--paper)) }
svg { width: 82%; height: 82%; stroke: #33291c; stroke-width: 1.4; stroke-linecap: round; stroke-linejoin: round }

.tomato { --tint: #d9482f }
.pepper { --tint: #e5762b }
.bean { --tint: #96527c }
.pea { --tint: #8fb94b }
.squash { --tint: #eaa032 }
.leaf { --tint: #4f9d62 }
.root { --tint: #b23a62 }
.grain { --tint: #e6bf3c }
.herb { --tint: #4a9c8d }
.flower { --tint: #7d86d0 }
.other { --tint: #a88a5c }

.fruit { fill: var(--tint) }
.green { fill: #5f9b4d }
.pale { fill: #bfdc8c }
.gold { fill: #f3cd5a }
.line { fill: none }
.shine { fill: none; stroke: #fff9; stroke-width: 2 }
