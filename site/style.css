@import "stet/look";

@palette { color: #e9b64c; gray: warm }

/* The page is a darkened theater, whatever the device prefers. */
:root {
  color-scheme: dark;
  --font-sans: "Iowan Old Style", "Palatino Linotype", Palatino, Charter, "Liberation Serif", serif;
  --font-heading: var(--font-sans);
  --font-size: 1.0625rem;
  --house: #22141a;
  --panel: #33202a;
  --gold: #e9b64c;
  --paper: #fbf1d9;
  --faded: #cdb8a6;
  --ink: #33221a;
  --lie: #b92f2f;
  --truth: #1f6a8c;
}

body {
  min-height: 100dvh;
  background: radial-gradient(ellipse at 50% 30%, #43222b, var(--house) 75%) fixed var(--house);
  color: var(--paper);
}

@media (prefers-reduced-motion: reduce) {
  *, ::before, ::after {
    animation-duration: 0s !important;
    animation-delay: 0s !important;
    transition: none !important;
  }
}
