<style>
text { font: 12px Helvetica, Arial, "Liberation Sans", sans-serif; fill: #1f2933 }
path, circle, ellipse { fill: none; stroke-linecap: round; stroke-linejoin: round }
.paper { fill: #f5f6f8 }
.card { fill: #fff; stroke: #d9dee4; rx: 6px }
.title { font-size: 26px; font-weight: bold }
.heading { font-size: 17px; font-weight: bold }
.name { font-size: 14px; font-weight: bold }
.lead { font-size: 15px }
.small { font-size: 11px }
.tiny { font-size: 10px }
.end { text-anchor: end }
.quiet { fill: #616e7c }
.warning { fill: #b3261e; font-weight: bold }
.bar { fill: #2f8f5b }
.faint { fill: #8794a1 }
.target { fill: #f7f9fb; stroke: #c5ced8 }
.ring { stroke: #9aa8b7; stroke-opacity: .35 }
.tolerance { fill: #e3f4e8; stroke: #2f8f5b; stroke-width: 1.2 }
.enclosing { stroke: #3e4c59; stroke-dasharray: 4 4 }
.scatter { stroke: #7a3fb8; stroke-width: 1.5; fill: #7a3fb8; fill-opacity: .07 }
.halo { stroke: #fff; stroke-width: 4; opacity: .8 }
.offset { stroke: #111820; stroke-width: 1.8 }
.tick { stroke-width: .8; opacity: .55 }
.pass { stroke: #2f6f9f }
.turned { stroke: #d98200 }
.displaced { stroke: #d12f2f }
.stop.pass { stroke-width: 3.6; opacity: .8 }
.stop.turned { fill: #f5a623; stroke-width: .7 }
.stop.displaced { stroke-width: 1.3 }
.pointer { fill: #d12f2f }
</style>
