/* How a card looks. Where it hangs is in clothesline.css. Any rule that sizes an .offer has to size
   a .room too. */

/* The size of the words is set here alone, a layout at a time. A joined card has twice as many, so
   they're smaller. These aren't variables, which each frame of a glide would work out again. */

/* On the level line, the window's width holds them back. 0.5rem - 8px is nothing with the usual
   font of 16 pixels, and keeps them growing with a larger one. */
.offer, .room { font-size: min(1.0625rem, 1.6vw + 0.5rem - 8px); }

@media (min-width: 900px) and (min-height: 501px) {
  .joined { font-size: min(1rem, 0.4rem + 0.8vw); }
}

/* On the upright line, a card has the window's whole width. */
@media (max-width: 899px), (max-height: 500px) {
  .offer, .room { font-size: min(1rem, 4vw); }
  .joined { font-size: min(0.875rem, 3.75vw); }
}

/* Beside the stage, it has only half. 2.82vw is 16 pixels at 568 wide, which is a small phone on
   its side, so with the usual font a plain card's words shrink only in a narrower window. */
@media (min-width: 30rem) and (max-height: 500px) and (orientation: landscape) {
  .offer, .room { font-size: min(1rem, 2.82vw); }
  .joined { font-size: clamp(10px, 2vw, 0.875rem); }
}

/* The paper, the length and the fuse, on either line. */
.offer, .room { display: grid; gap: 0; }

.offer {
  position: relative;
  border-radius: 6px;
  background: #d5c3a1;
  box-shadow: 0 3px 8px #0007;
  color: var(--ink);
  text-align: center;
  white-space: normal;
  text-wrap: balance;
  transform-origin: top;
  transition: scale 0.3s;
}

.offer[aria-current] { background: #fff9e8; box-shadow: 0 0 0 3px var(--gold); }
.offer.shout { background: #38324d; color: var(--paper); font-style: italic; }
.offer.shout[aria-current] { background: #494069; }
.offer.song { border-radius: 18px; background: #8fc9a0; }
.offer.song[aria-current] { background: var(--song); }

.mark, .room::after {
  display: flex;
  align-items: center;
  gap: 5px;
  padding: 2px 12px;
  border-radius: 1em;
  background: var(--ink);
  color: var(--paper);
  font-size: 1.15rem;
  font-style: normal;
  font-weight: bold;
  white-space: nowrap;
}

.shout .mark { background: var(--paper); color: var(--ink); }
.song .mark { background: #1d4d33; }
.song .fuse { inset-inline: 14px; }

.fuse {
  position: absolute;
  inset: auto 5px 3px;
  height: 3px;
  border-radius: 2px;
  background: #d2914c;
  transform-origin: left;
  animation: burn linear forwards;
}

@keyframes burn { to { scale: 0 1; } }

/* A room is an unseen card, with the same words and length, and a blank for any icon. */
.room { visibility: hidden; }
.room::before { content: attr(data-words); }
.room::after { content: attr(data-mark); }
.with-icon::after { line-height: 1.15; text-indent: calc(1.15em + 5px); }

/* On the level line, a card hangs by a peg, with its length under its words. --pitch is the
   distance from one peg to the next. */
@media (width > 899px) and (height > 500px) {
  .offer, .room {
    grid-template-rows: 1fr auto;
    place-items: center;
    width: calc(var(--pitch) - 18px);
    min-height: 118px;
    padding: 10px 8px;
    line-height: 1.15;
  }

  .offer { animation: swing 0.7s ease-out; }
  .offer[aria-current] { scale: 1.07; }

  .offer::before {
    content: "";
    position: absolute;
    top: -13px;
    width: 9px;
    height: 22px;
    border-radius: 3px;
    background: linear-gradient(90deg, #c98d55 42%, #6d4526 0 58%, #c98d55 0);
  }
}

/* A joined card is wider there, and more tightly set. */
@media (min-width: 900px) and (min-height: 501px) {
  .joined { width: calc(var(--pitch) - 14px); padding: 10px 4px 7px; line-height: 1.05; }
}

@keyframes swing { 0% { rotate: 4deg; } 40% { rotate: -2.5deg; } 75% { rotate: 1deg; } }

/* On the upright line, it's a strip, with its length beside its words. 0.5rem - 7px is 1 pixel with
   the usual font, so that two lines of words just fill its 34 pixels, and it keeps larger letters
   further from the edge. */
@media (max-width: 899px), (max-height: 500px) {
  .offer, .room {
    grid-template: 1fr / 1fr auto;
    place-items: center start;
    column-gap: 4px;
    width: min(100% - 8px, 30rem);
    min-height: 34px;
    padding-block: calc(0.5rem - 7px);
    padding-inline: 10px 6px;
    line-height: 1;
    text-align: start;
  }

  .mark, .room::after { padding: 3px 8px; font-size: 1rem; }
  .fuse { bottom: 0; height: 2px; }
}
