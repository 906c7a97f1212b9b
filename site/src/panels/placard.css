hgroup { display: block; padding: 10px 14px 8px; text-align: center; }
hgroup p { margin: 0; color: var(--faded); font-size: 0.9rem; font-style: italic; }
h2 { margin: 0; font-size: 1.35rem; overflow-wrap: anywhere; }

.measures { display: grid; grid-template-columns: repeat(3, 1fr); gap: 0; margin: 0; padding: 6px; background: #0003; text-align: center; }
dt { color: var(--faded); font-size: 0.85rem; }
dd { margin: 0; font-size: 1.45rem; font-weight: bold; line-height: 1.1; }
.difference dd { color: var(--gold); }
.over dd { color: #ff8f80; }

@media (max-width: 899px), (max-height: 660px) {
  hgroup { padding-block: 4px; line-height: 1.2; }
  h2 { font-size: 1.15rem; }
  .measures { display: flex; justify-content: space-around; padding: 3px; }
  .measures div { display: flex; align-items: baseline; gap: 6px; }
  dd { font-size: 1.2rem; }
}

@media (max-width: 899px), (max-height: 500px) {
  hgroup { grid-area: title; padding: 0; }
  .measures { grid-area: measures; border-radius: 8px; }
}
