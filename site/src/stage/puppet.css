.puppet { stroke: #54341f; stroke-width: 2; stroke-linejoin: round; stroke-linecap: round; }
.strings { stroke: #fff; stroke-width: 1.2; opacity: 0.7; }
.wood { fill: #efc184; }
.cheek { fill: #e8695c; stroke: none; opacity: 0.45; }
.eye { transform-origin: 14px -8px; animation: blink 5s infinite; }
.mouth { transform-origin: 17px 17px; animation: chatter 0.16s 4; }

.guilty { animation: recoil 0.5s ease-out; }
.guilty .cheek { opacity: 0.95; }
.guilty .pupil { translate: -5px -2px; }

/* When the nose has come off he's left with a stub, walks over, and jumps for joy. */
.stub { opacity: 0; }
.crossing .stub { animation: appear 0s 1.1s forwards; }
.crossing { animation: walk 1.8s 1.8s linear forwards, jump 0.25s 3.6s 6 ease-out alternate; }
.crossing .leg { animation: stride 0.36s 1.8s 5 linear; }
.crossing .leg.back { animation-direction: reverse; }

@keyframes chatter { 50% { scale: 1 0.2; } }
@keyframes recoil { 30% { rotate: 2deg; } }
@keyframes appear { to { opacity: 1; } }
@keyframes walk { to { transform: translateX(var(--walk)); } }
@keyframes jump { to { translate: 0 -26px; } }
@keyframes stride { 25% { rotate: 32deg; } 75% { rotate: -32deg; } }
@keyframes blink { 0%, 94%, 100% { scale: 1 1; } 97% { scale: 1 0.1; } }
