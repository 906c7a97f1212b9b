.curtain-call { display: grid; gap: 8px; text-align: center; }
.result { display: grid; place-content: center; gap: 12px; min-height: 156px; }
h2 { margin: 0; font-size: min(1.9rem, 6.2vw); font-style: italic; }

.awards { display: grid; grid-template-columns: repeat(3, 1fr); gap: min(3vw, 28px); margin: 0; padding: 0; }
li { display: grid; place-items: start center; align-content: start; gap: 2px; margin: 0; color: var(--faded); font-size: min(1rem, 3.7vw); }
li :global(svg) { width: 44px; height: 44px; stroke-width: 1; }
.won { color: var(--gold); }
.won :global(svg) { fill: currentColor; animation: shine 0.5s 0.4s backwards cubic-bezier(0.3, 1.6, 0.6, 1); }
.won:nth-child(2) :global(svg) { animation-delay: 0.7s; }
.won:nth-child(3) :global(svg) { animation-delay: 1s; }

@keyframes shine { from { scale: 0; rotate: -90deg; } }

.choices { display: grid; grid-template-columns: 1fr auto 1fr; place-items: center start; gap: 28px; }
.brass { grid-column: 2; }
.high-road { grid-area: 1 / 1; justify-self: end; color: var(--gold); }

@media (max-width: 899px), (max-height: 500px) {
  .choices { display: flex; flex-wrap: wrap; justify-content: center; gap: 12px; }
}
