.cards { display: grid; grid-template-columns: minmax(0, 1fr); gap: 8px; container-type: inline-size; }

/* There's room for seven cards, less the gap after the last. They hang in the middle row, which is
   as tall as they need, and the last row is for the one that swells in the spotlight. */
.line {
  --steps: var(--wound);
  --pitch: min((100cqw + 14px) / 7, 184px);
  display: grid;
  grid-template: 20px 1fr 0.09fr / minmax(0, 1fr);
  place-items: center;
  min-height: 156px;
  overflow: clip;
  background:
    linear-gradient(90deg, transparent, #b9976b 8% 92%, transparent) 0 14px / 100% 2px no-repeat,
    radial-gradient(170px 78px, #ffd98a66, transparent);
  transition: --steps ease-in-out;
}

/* A line that doesn't glide has no need to set off early, and jumps as the light does. */
@media (prefers-reduced-motion: no-preference) {
  .setting-off { --steps: calc(var(--wound) + 1); }
}

.line p { grid-area: 1 / 1 / -1; color: var(--faded); font-style: italic; }

/* The words grow with the browser's font, even where the window's width holds them back. */
.offer, .room {
  display: grid;
  grid-area: 2 / 1;
  grid-template-rows: 1fr auto;
  align-self: start;
  place-items: center;
  gap: 0;
  width: calc(var(--pitch) - 18px);
  min-height: 118px;
  padding: 10px 8px;
  font-size: min(1.0625rem, 1.6vw + 0.5rem - 8px);
  line-height: 1.15;
}

/* --along runs from 0 to --size, and a card fades out at one end as it comes round to the other. */
.offer {
  --along: mod(var(--index) - var(--steps) + var(--passed) + 0.5, var(--size));
  position: relative;
  border-radius: 6px;
  background: #d5c3a1;
  box-shadow: 0 3px 8px #0007;
  color: var(--ink);
  text-align: center;
  white-space: normal;
  text-wrap: balance;
  translate: calc((var(--along) - var(--passed) - 0.5) * var(--pitch)) 0;
  opacity: calc(2 * min(var(--along), var(--size) - var(--along)));
  transform-origin: top;
  transition: scale 0.3s;
  animation: swing 0.7s ease-out;
}

/* Two statements take twice the words, so they get a wider card and a smaller hand. */
@media (min-width: 900px) and (min-height: 501px) {
  .joined {
    width: calc(var(--pitch) - 14px);
    padding: 10px 4px 7px;
    font-size: min(1rem, 0.4rem + 0.8vw);
    line-height: 1.05;
  }
}

/* A room is an unseen card, with the same words and length, and a blank for any icon. */
.room { visibility: hidden; }
.room::before { content: attr(data-words); }
.room::after { content: attr(data-mark); }
.with-icon::after { line-height: 1.15; text-indent: calc(1.15em + 5px); }

/* This is the clothes peg. */
.offer::before {
  content: "";
  position: absolute;
  top: -13px;
  width: 9px;
  height: 22px;
  border-radius: 3px;
  background: linear-gradient(90deg, #c98d55 42%, #6d4526 0 58%, #c98d55 0);
}

.offer[aria-current] { background: #fff9e8; box-shadow: 0 0 0 3px var(--gold); scale: 1.07; }
.offer.shout { background: #38324d; color: var(--paper); font-style: italic; }
.offer.shout[aria-current] { background: #494069; }
.offer.song { border-radius: 18px; background: #8fc9a0; }
.offer.song[aria-current] { background: var(--song); }

.mark, .room::after {
  display: flex;
  align-items: center;
  gap: 5px;
  padding: 2px 12px;
  border-radius: 1em;
  background: var(--ink);
  color: var(--paper);
  font-size: 1.15rem;
  font-style: normal;
  font-weight: bold;
  white-space: nowrap;
}

.shout .mark { background: var(--paper); color: var(--ink); }
.song .mark { background: #1d4d33; }
.song .fuse { inset-inline: 14px; }

.fuse {
  position: absolute;
  inset: auto 5px 3px;
  height: 3px;
  border-radius: 2px;
  background: #d2914c;
  transform-origin: left;
  animation: burn linear forwards;
}

@keyframes burn { to { scale: 0 1; } }
@keyframes swing { 0% { rotate: 4deg; } 40% { rotate: -2.5deg; } 75% { rotate: 1deg; } }

/* On a small screen the line runs upward, so that every card can still be read at once. */
@media (max-width: 899px), (max-height: 500px) {
  /* Every row is as tall as the tallest card needs. The cards all start in the first row, and are
     moved down from there. */
  .line {
    --gap: clamp(3px, 5.5vh - 34px, 6px);
    grid-template: repeat(var(--rows), 1fr) / minmax(0, 1fr);
    min-height: 0;
    background: none;
  }

  .offer, .room {
    grid-area: 1 / 1;
    grid-template: 1fr / 1fr auto;
    align-self: stretch;
    place-items: center start;
    column-gap: 4px;
    width: min(100% - 8px, 30rem);
    min-height: 34px;
    margin-block: calc(var(--gap) / 2);
    padding-block: calc(0.5rem - 7px);
    padding-inline: 10px 6px;
    font-size: min(1rem, 4vw);
    line-height: 1;
    text-align: start;
  }

  .offer {
    translate: 0 calc((var(--along) - 0.5 + (var(--rows) - var(--size)) / 2) * (100% + var(--gap)));
    animation: none;
  }

  .joined { font-size: min(0.875rem, 3.75vw); }
  .offer::before { content: none; }
  .offer[aria-current] { scale: 1; }
  .mark, .room::after { padding: 3px 8px; font-size: 1rem; }
  .fuse { bottom: 0; height: 2px; }
}

/* On a phone that's on its side, the cards have only half of the width. */
@media (min-width: 30rem) and (max-height: 500px) and (orientation: landscape) {
  .offer, .room { font-size: min(1rem, 2.82vw); }
  .joined { font-size: clamp(10px, 2vw, 0.875rem); }
}
