<style>
text { font-family: Helvetica, Arial, sans-serif; font-size: 12px; fill: #3c4350 }
.heading { font-size: 13px; fill: #687080 }
.headline { font-size: 24px; font-weight: bold; fill: #1c2230 }
.reason { font-size: 14px }
.warning { font-size: 14px; font-weight: bold; fill: #a85400 }
.axis-title { font-size: 13px; text-anchor: middle }
.x-tick { text-anchor: middle }
.y-tick { text-anchor: end }
.grid { stroke: #e8eaee }
.border { fill: none; stroke: #9aa1ad }
polyline { fill: none; stroke-linejoin: round; stroke-linecap: round }
.profile { stroke-width: 1.5 }
.halo { stroke: white; stroke-width: 5.5 }
.picked, .picked-stem { stroke: #d81b3c; stroke-width: 3.5 }
.stem { stroke-width: 1.5 }
.curve { stroke: #9aa1ad }
.picked-dot { fill: #d81b3c; stroke: white; stroke-width: 2 }
.ground { fill: url(#ground) }
.surface { stroke: #5a4632; stroke-width: 1.5; marker: url(#station) }
</style>
