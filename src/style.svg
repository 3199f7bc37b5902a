<style>
text { font-family: Helvetica, Arial, "Liberation Sans", sans-serif; fill: #292524 }
.paper { fill: #f7f4ee }
.card { fill: #fff; stroke: #e4ded3 }
.title { font-size: 22px; font-weight: bold }
.heading { font-size: 17px; font-weight: bold }
.note { font-size: 12px; fill: #625b54 }
.chart text { text-anchor: middle }
.quality { font-size: 13px; font-weight: bold }
.value { font-size: 12px; fill: #57534e }
.missing { font-size: 12px; font-style: italic; fill: #78716c }
.number { font-size: 9px; fill: #8a837c }
.ring { fill: none; stroke: #e9e5df }
.axis { stroke: #d0cac2 }
.unscored { stroke: #a8a29e; stroke-dasharray: 1 4; stroke-linecap: round }
.dish { fill: #14b8a6; fill-opacity: 0.14; stroke: #0f766e; stroke-width: 2; stroke-linejoin: round }
.aim { fill: none; stroke: #57534e; stroke-width: 1.2; stroke-dasharray: 4 3 }
.target { stroke: #292524; stroke-width: 2 }
.spread { stroke: #0f766e; stroke-opacity: 0.3; stroke-width: 9 }
.gap { stroke-width: 3.5 }
.gap.too_high { stroke: #d9480f }
.gap.too_low { stroke: #3b5bdb }
.dot { fill: #0f766e; stroke: #fff }
.hollow { fill: #fff; stroke: #0f766e; stroke-width: 1.6 }
text.too_high, .dot.too_high { fill: #d9480f; font-size: 12px; font-weight: bold }
text.too_low, .dot.too_low { fill: #3b5bdb; font-size: 12px; font-weight: bold }
</style>
