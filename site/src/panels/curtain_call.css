.curtain-call { display: grid; gap: 8px; text-align: center; }
.result { display: grid; place-content: center; gap: 12px; min-height: 156px; }
h2 { margin: 0; font-size: min(1.9rem, 6.2vw); font-style: italic; }

.choices { display: grid; grid-template-columns: 1fr auto 1fr; place-items: center start; gap: 28px; }
.brass { grid-column: 2; }

@media (max-width: 899px) {
  .choices { display: flex; flex-wrap: wrap; justify-content: center; gap: 12px; }
}
