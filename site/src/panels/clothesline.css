/* Where each card hangs. How it looks is in offer.css. The views give:
     --steps   how far the line has been wound, as in line.stet
     --size    how many cards are on it
     --passed  how many of those hang before the spotlight
     --rows    how many cards the ravine began with
     --index   a card's own place among those on the line */

/* This is how far the line looks to have been wound. It glides after --steps, or runs a step ahead
   as the cards set off. It needs a type before it can have a transition. */
@property --drawn-steps { syntax: "<number>"; inherits: true; initial-value: 0; }

.line {
  --drawn-steps: var(--steps);
  display: grid;
  place-items: center;
  overflow: clip;
  transition: --drawn-steps ease-in-out;
}

/* A line that doesn't glide has no need to set off early, and jumps as the light does. */
@media (prefers-reduced-motion: no-preference) {
  .setting-off { --drawn-steps: calc(var(--steps) + 1); }
}

/* --along runs from 0 to --size, and a card fades out at one end as it comes round to the other. */
.line :global(.offer) {
  --along: mod(var(--index) - var(--drawn-steps) + var(--passed) + 0.5, var(--size));
  opacity: calc(2 * min(var(--along), var(--size) - var(--along)));
}

.line p { grid-area: 1 / 1 / -1; color: var(--faded); font-style: italic; }

/* The level line, on any screen but a small one. */
@media (width > 899px) and (height > 500px) {
  /* There's room for seven cards, less the gap after the last. They hang in the middle row, which
     is as tall as they need, and the last row is for the one that swells in the spotlight. */
  .line {
    --pitch: min((100cqw + 14px) / 7, 184px);
    grid-template: 20px 1fr 0.09fr / minmax(0, 1fr);
    min-height: 156px;
    background:
      linear-gradient(90deg, transparent, #b9976b 8% 92%, transparent) 0 14px / 100% 2px no-repeat,
      radial-gradient(170px 78px, #ffd98a66, transparent);
  }

  .line :global(.offer), .line :global(.room) { grid-area: 2 / 1; align-self: start; }
  .line :global(.offer) { translate: calc((var(--along) - var(--passed) - 0.5) * var(--pitch)) 0; }
}

/* The upright line, on a small screen, where every card can still be read at once. */
@media (max-width: 899px), (max-height: 500px) {
  /* Every row is as tall as the tallest card needs. A row may take 5.5% of the window's height, and
     the gap is what a card of 34px leaves of that, so the cards hang closer in a short window. */
  .line {
    --gap: clamp(3px, 5.5vh - 34px, 6px);
    grid-template: repeat(var(--rows), 1fr) / minmax(0, 1fr);
  }

  /* The cards all start in the first row, and are moved down from there. */
  .line :global(.offer), .line :global(.room) {
    grid-area: 1 / 1;
    align-self: stretch;
    margin-block: calc(var(--gap) / 2);
  }

  .line :global(.offer) {
    translate: 0 calc((var(--along) - 0.5 + (var(--rows) - var(--size)) / 2) * (100% + var(--gap)));
  }
}
