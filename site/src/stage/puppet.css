.puppet { stroke: #54341f; stroke-width: 2; stroke-linejoin: round; stroke-linecap: round; }
.strings { stroke: #fff; stroke-width: 1.2; opacity: 0.7; }
.wood { fill: #efc184; }
.cheek { fill: #e8695c; stroke: none; opacity: 0.45; }
.eye { transform-origin: 14px -8px; animation: blink 5s infinite; }

@keyframes blink { 0%, 94%, 100% { scale: 1 1; } 97% { scale: 1 0.1; } }
