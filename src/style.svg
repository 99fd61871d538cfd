<style>
text { font: 12px Helvetica, Arial, sans-serif; fill: #27323d }
.title { font-size: 22px; font-weight: bold }
.heading { font-size: 14px; font-weight: bold }
.plain { font-size: 13.5px }
.strong { font-weight: bold }
.muted { fill: #5c6874 }
.warning { fill: #a3480e }
.count { font-size: 11px; stroke: white; stroke-width: 3; paint-order: stroke }
.bar { fill: #8fb8dc; stroke: white }
.overflow { fill: url(#hatch); stroke: #c9681f }
.chosen { fill: #4f8cc2 }
.rival { fill: #c8d1da }
.toothed { fill: #e59a5c }
.curve { fill: none; stroke: #173f66; stroke-width: 2.2; stroke-linejoin: round }
.rule { fill: none; stroke: #e6eaee }
.axis { fill: none; stroke: #5c6874 }
.limit { fill: none; stroke: #5c6874; stroke-dasharray: 4 4 }
</style>
<pattern id="hatch" width="6" height="6" patternUnits="userSpaceOnUse" patternTransform="rotate(45)">
<rect width="6" height="6" fill="#fdeedd"/><rect width="2" height="6" fill="#e59a5c"/>
</pattern>
