.sky-top { stop-color: var(--sky-top); }
.sky-bottom { stop-color: var(--sky-bottom); }
.depths-top { stop-color: var(--depths); }
.stars { opacity: var(--starlight, 0); }
.sun { fill: var(--sun); translate: var(--sun-at); }
.far-hills { fill: color-mix(in srgb, var(--hills) 55%, var(--sky-bottom)); }
.near-hills { fill: var(--hills); }
.rock { fill: var(--rock); }
.grass { fill: var(--grass); }
.track { fill: #f3dfa9; opacity: 0.55; }
.river { animation: flow 3s linear infinite; }

.ruler { fill: #fff6e0; }
.ruler line { stroke: #fff6e0; stroke-width: 2; stroke-dasharray: 3 5; }

.ruler text {
  font-size: 21px;
  font-weight: bold;
  text-anchor: middle;
  stroke: #2a2238;
  stroke-width: 4;
  stroke-linejoin: round;
  paint-order: stroke;
}

.ringing { animation: ring 0.3s 0.45s 4 ease-in-out; }
.confetti { animation: flutter 2.6s ease-in; }
.drape { translate: 510px 0; animation: part 0.8s ease-in; }

@keyframes part { from { translate: 0 0; } }
@keyframes flutter { to { transform: translate(50px, 580px) rotate(700deg) scaleY(-1); } }
@keyframes flow { to { translate: 60px 0; } }
@keyframes ring { 50% { rotate: -28deg; } }
