.pole, .tag { transition: translate 0.55s cubic-bezier(0.3, 1.25, 0.5, 1); }
.leaf { fill: #6fb04a; stroke: #35602b; stroke-width: 2; stroke-linejoin: round; }
.aim { stroke: #fff; stroke-width: 4; stroke-dasharray: 0 12; stroke-linecap: round; opacity: 0.85; }

.tag line { stroke: #54341f; stroke-width: 2; }
.tag rect { fill: var(--paper); stroke: #54341f; stroke-width: 2; }
.tag text { fill: var(--ink); font-size: 23px; font-weight: bold; text-anchor: middle; }
.too-long rect { fill: var(--lie); }
.too-long text { fill: #fff; }

/* A nose that fits comes off, and drops into the gap as a bridge. */
.fits .nose { animation: drop 0.7s 1.1s ease-in forwards; }
.fits :is(.tag, .aim) { animation: vanish 0.3s 0.9s forwards; }

@keyframes vanish { to { opacity: 0; } }
@keyframes drop { 65%, 100% { translate: 0 127px; } 80% { translate: 0 116px; } }
