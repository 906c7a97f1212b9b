@import "stet/look";

@palette { color: #e9b64c; gray: warm }

/* The page is a darkened theater, whatever the device prefers. */
:root {
  color-scheme: dark;
  --font-sans: "Iowan Old Style", "Palatino Linotype", Palatino, Charter, "Liberation Serif", serif;
  --font-heading: var(--font-sans);
  --font-size: 1.0625rem;
  --house: #22141a;
  --panel: #33202a;
  --gold: #e9b64c;
  --paper: #fbf1d9;
  --faded: #cdb8a6;
  --ink: #33221a;
  --lie: #b92f2f;
  --truth: #1f6a8c;
  --song: #bff0c9;
}

body { background: var(--house); }

button { touch-action: manipulation; }
button:where(:not(.plain, .ghost)) { background: #ffe2c41a; }
button:where(:not(.plain):hover:enabled) { background: #ffe2c430; }

/* The one button that moves the play along. */
button.brass {
  min-width: 210px;
  height: 52px;
  border: 0;
  border-radius: 26px;
  background: linear-gradient(#f8d679, #dfa233);
  box-shadow: 0 4px 0 #8a5d17;
  color: var(--ink);
  font-size: 1.4rem;
  font-weight: bold;
}

button.brass:hover:enabled { filter: brightness(1.08); }
button.brass:active:enabled { translate: 0 3px; box-shadow: 0 1px 0 #8a5d17; }

@media (prefers-reduced-motion: reduce) {
  *, ::before, ::after {
    animation-duration: 0s !important;
    animation-delay: 0s !important;
    transition: none !important;
  }
}
