<style>
.control { fill: none; stroke: #e3b261; stroke-width: 6; stroke-linejoin: round; stroke-linecap: round }
.square { fill: #e3b261; stroke: #7c4a03; stroke-width: 1.2 }
.open { fill: #fff }
.shift { stroke: #6b21a8; stroke-width: 3.5 }
.change { font-size: 12px; font-weight: bold; fill: #6b21a8 }
.verdict { font-size: 14px; font-weight: bold; fill: #57534e }
</style>
