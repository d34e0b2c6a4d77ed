.sky { fill: #bfe7ff; }
.cloud { fill: white; }
.roof { fill: #e6f0fb; }
.seats { fill: #a9c4e4; }
.fan-0 { fill: #eef4fc; }
.fan-1 { fill: #e9a9b6; }
.fan-2 { fill: #f6e3a8; }
.boards { fill: #6f9fd8; }
.net { fill: #fff5; stroke: #fff9; }
.posts { fill: none; stroke: white; stroke-width: 4; stroke-linejoin: round; }
