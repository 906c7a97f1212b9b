.cloud { animation: sway 4s ease-in-out infinite alternate; }
.cloud path { fill: var(--cloud, #fff); stroke: #2a223826; stroke-width: 2; }

.crow {
  animation: hover 1.3s ease-in-out infinite alternate;
  transition: transform 0.9s ease-out, visibility 0.9s;
}

.crow.flown {
  transform: translate(-170px, -210px) rotate(35deg);
  visibility: hidden;
  transition-timing-function: ease-in;
}

.wing { animation: flap 0.65s ease-in-out infinite alternate; animation-delay: inherit; }
.flown .wing { animation-duration: 0.1s; }

.tree { animation: lean 3.4s ease-in-out infinite alternate; }
.crown { fill: var(--leaves); }
.sheep-head { animation: graze 7s ease-in-out infinite; }

/* A sheep that a song has drawn is in its place before the next press can count. */
.newcomer { animation: wander 0.5s ease-out; }

@keyframes sway { from { rotate: -3deg; } to { rotate: 3deg; } }
@keyframes lean { from { rotate: -1deg; } to { rotate: 1deg; } }
@keyframes hover { to { translate: 0 7px; } }
@keyframes flap { to { scale: 1 0.35; } }
@keyframes wander { from { translate: -40px 14px; opacity: 0; } 30% { opacity: 1; } }
@keyframes graze { 0%, 55%, 100% { rotate: 0deg; } 65%, 90% { rotate: 28deg; } }
