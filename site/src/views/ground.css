.grass { fill: #93d977; }
.stripes { fill: #87d16b; }
.paint { fill: none; stroke: #fffd; stroke-width: 2; stroke-linecap: round; }
