.jersey { display: block; flex: none; width: var(--jersey-size, 3.25rem); height: auto; max-width: 100% }
.cloth { stroke: light-dark(#0005, #fff5); stroke-width: 1; vector-effect: non-scaling-stroke; stroke-linejoin: round }
.piping { fill: none; stroke-width: 5 }
text { font-family: var(--font-jersey); font-weight: 800; text-anchor: middle }
.lettering { font-size: 17px; letter-spacing: .5px }
.jersey-number { font-size: 76px }
