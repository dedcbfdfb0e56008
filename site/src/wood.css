.wood { display: block; width: 100%; height: 100%; }
.heartwood { fill: var(--teak); }
.sapwood { fill: var(--sapwood); }
.grain { fill: none; stroke: #4a2408; stroke-linejoin: round; }
.knot { fill: var(--knot); }
.ring { fill: #1d0c0333; stroke: #b9773a99; stroke-width: 1.2; }
.run-on { fill: var(--run-on); stroke: var(--split); stroke-dasharray: 3 2; vector-effect: non-scaling-stroke; }
.split { fill: var(--split); }
.split.from-behind { opacity: 0.45; }
