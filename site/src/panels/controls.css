.controls { display: grid; grid-template-columns: 1fr auto 1fr; align-items: center; gap: 10px 28px; }
.winding, .undoing { display: flex; gap: 6px; }
.winding { justify-content: end; }
.stop { min-width: 5.2em; }

/* On a small screen, Say it shares a row with Stop and Take back, so that all are in reach. To make
   room, their words go under their icons. On the narrowest phones, Take back drops to a second
   row. */
@media (max-width: 899px), (max-height: 500px) {
  .controls { display: flex; flex-wrap: wrap; justify-content: end; column-gap: 6px; }
  .controls .say { flex: 1; min-width: fit-content; padding-inline: 8px; }
  .winding, .undoing { gap: 3px; }

  .stop, .undoing button {
    flex-direction: column;
    gap: 2px;
    min-width: 44px;
    height: 44px;
    padding: 0 5px;
    font-size: 0.8125rem;
    line-height: 1;
  }

  .winding .icon { height: 44px; }
}
