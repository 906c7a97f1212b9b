/* The stage takes whatever height the header and the cards leave, and keeps its shape. */
.theater {
  --stage-width: clamp(640px, (100dvh - 310px) * 1000 / 540, 1240px);
  --wing-width: 18.75rem;
  padding: 0 16px 12px;
  min-height: 100dvh;
  outline: none;
  background: radial-gradient(ellipse at 50% 45%, #4a252f, var(--house) 72%);
  color: var(--paper);
}

header {
  display: flex;
  align-items: center;
  gap: 4px;
  max-width: calc(var(--stage-width) + var(--wing-width) + 16px);
  height: 58px;
  margin: auto;
}

h1 { margin: 0 auto 0 0; color: var(--gold); font-size: min(1.75rem, 6vw); font-style: italic; }

.notice {
  margin: 0 auto 0 0;
  padding: 4px 10px;
  border-radius: 8px;
  background: var(--paper);
  color: var(--ink);
  font-size: min(1rem, 4.4vw);
  line-height: 1.15;
}

main {
  display: grid;
  grid-template:
    ". stage . wing ."
    "pit pit pit pit pit"
    / 1fr minmax(0, var(--stage-width)) 16px var(--wing-width) 1fr;
  row-gap: 8px;
}

.proscenium {
  grid-area: stage;
  align-self: start;
  position: relative;
  container-type: inline-size;
  overflow: clip;
  border: 4px solid #b98a35;
  border-radius: 12px;
  box-shadow: 0 10px 40px #0009;
}

/* The wings are as tall as the stage, unless their words need more room than that. */
.wings {
  grid-area: wing;
  display: flex;
  flex-direction: column;
  overflow: clip;
  border-radius: 12px;
  background: var(--panel);
  box-shadow: 0 0 0 1px #e9b64c33;
}

.pit { grid-area: pit; }

/* A low window has a smaller stage, and wider wings whose words take fewer lines. */
@media (max-height: 660px) {
  .theater { --stage-width: max(560px, (100dvh - 300px) * 1000 / 540); --wing-width: 21rem; }
  header { height: 48px; }
}

/* A small screen is one that's narrow or short. The panels' style sheets make the same test. */
@media (max-width: 899px), (max-height: 500px) {
  .theater { max-width: 720px; margin: auto; padding-inline: 8px; }
  header { height: 48px; }
  main { grid-template: "title" "stage" "measures" "pit" / minmax(0, 1fr); }
  .wings { display: contents; }
  .proscenium { border-width: 2px; box-shadow: none; }
}

/* A phone on its side has the cards next to the stage, if it's wide enough for both. */
@media (min-width: 30rem) and (max-height: 500px) and (orientation: landscape) {
  .theater { max-width: 1100px; }
  main { grid-template: "title pit" "stage pit" "measures pit" 1fr / 1fr 1fr; align-items: start; gap: 6px 12px; }
}
