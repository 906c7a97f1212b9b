.leaflet {
  width: min(100vw - 20px, 880px);
  max-width: none;
  border: 1px solid #b98a35;
  background: var(--panel);
  color: var(--paper);
}

.masthead { display: flex; align-items: center; justify-content: space-between; }
h2 { margin: 0; color: var(--gold); font-size: 1.6rem; font-style: italic; }
