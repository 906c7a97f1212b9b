/* The bubble stays between the crows and the nose, and clear of the trees. */
.bubble {
  position: absolute;
  bottom: 57%;
  left: 26.5%;
  display: flex;
  align-items: center;
  gap: 0.6em;
  max-width: 50%;
  margin: 0;
  padding: 0.9cqw 1.5cqw;
  border-radius: 0.8em;
  background: #fff;
  color: var(--ink);
  font-size: max(2.1cqw, 11px);
  line-height: 1;
  filter: drop-shadow(0 2px 2px #0004);
  transform-origin: 0 130%;
  animation: pop 0.3s cubic-bezier(0.3, 1.4, 0.6, 1);
}

.bubble::after {
  content: "";
  position: absolute;
  top: calc(100% - 0.3em);
  left: -0.2em;
  width: 2.2em;
  height: 1.1em;
  background: inherit;
  clip-path: polygon(35% 0, 100% 0, 0 100%);
}

.bubble.parting { animation: pop 0.3s, pop 0.3s 1.6s reverse forwards; }
.bubble.shout { background: #38324d; color: var(--paper); font-style: italic; }
.bubble.song { background: var(--song); }

.verdict {
  padding: 0.25em 0.5em;
  border-radius: 0.3em;
  background: var(--lie);
  color: #fff;
  font-style: normal;
  line-height: 1;
  white-space: nowrap;
}

.verdict.true { background: var(--truth); }

/* Beside the stage it scrolls, however much has been said, and always has room for one remark. */
.script { flex: 1; contain: size; min-height: 5.75rem; padding: 0 14px; overflow-y: auto; scrollbar-width: thin; outline-offset: -2px; }

/* A joined remark needs more, and gets as much of that as leaves the buttons on the screen. */
.roomy { min-height: clamp(5.75rem, 100dvh - 548px, 8.75rem); }

.script p { margin: 12px 0; color: var(--faded); font-style: italic; text-align: center; }
ol { margin: 0; padding: 0; list-style: none; }

li {
  position: relative;
  display: grid;
  grid-template-columns: 1fr auto;
  align-items: start;
  gap: 2px 8px;
  margin: 0;
  padding: 7px 0;
  font-size: 0.95rem;
  line-height: 1.2;
}

li + li { border-top: 1px solid #fff1; }
li > :nth-child(even) { justify-self: end; }

/* Two halves' evidence takes the whole width, so the lengths move up under the verdict. */
.joined q { grid-row: span 2; }
.joined .evidence { grid-area: 3 / 1 / auto / span 2; }

/* The × has a strip of its own beside the verdict. Part of that is the script's margin, so that the
   words lose little room, and two halves' evidence, which runs beneath it, loses none. */
li:has(.strike) { padding-right: 18px; }
.joined:has(.strike) .evidence { margin-right: -18px; }

.strike {
  position: absolute;
  inset: 3px -13px auto auto;
  width: 28px;
  min-width: 0;
  height: 30px;
  min-height: 0;
  padding: 0;
  color: var(--faded);
  outline-offset: -2px;
}

small { color: var(--faded); font-size: 0.85rem; }

@media (max-width: 899px), (max-height: 500px) {
  .script { contain: none; min-height: 0; }
}

@keyframes pop { from { scale: 0.3; opacity: 0; } }

/* A small stage has no room for it there, so it becomes a subtitle. Even on two lines, that has to
   fit in the 9.5cqw below the sheep. */
@container (max-width: 540px) {
  .bubble {
    inset: auto 0 0.6cqw;
    width: fit-content;
    max-width: 96%;
    margin: auto;
    padding-block: 0.5cqw;
    font-size: min(13px, 3.9cqw);
    transform-origin: center;
  }

  .bubble::after { content: none; }
}
