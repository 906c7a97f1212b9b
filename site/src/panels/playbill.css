.total { margin: 0 0 10px; color: var(--faded); }
section + .total { margin-top: 20px; }
section { display: grid; grid-template-columns: 8rem repeat(4, 1fr); gap: 8px; margin: 8px 0 0; }
h3 { align-self: center; margin: 0; font-size: 1rem; font-style: italic; font-weight: normal; line-height: 1.2; }

.ticket {
  display: grid;
  align-content: space-between;
  justify-content: start;
  gap: 4px;
  min-height: 66px;
  padding: 9px 10px;
  border-radius: 8px;
  background: #ffe2c414;
  font-size: 0.95rem;
  line-height: 1.15;
  text-align: start;
  white-space: normal;
  overflow-wrap: anywhere;
}

.ticket:hover { background: #ffe2c430; }
.ticket[aria-current] { box-shadow: inset 0 0 0 2px var(--gold); }

/* Stars that are out of sight aren't laid out, since there may be thousands. */
.stars { display: flex; height: 1.15em; color: #ffe2c455; content-visibility: auto; }
.won :global(svg) { color: var(--gold); fill: currentColor; }

/* When a section runs to several rows, each begins clear of the headings' column. */
@media (min-width: 900px) {
  .ticket:nth-of-type(4n + 1) { grid-column: 2; }
}

@media (max-width: 899px) {
  section { grid-template-columns: 1fr 1fr; margin-top: 16px; }
  h3 { grid-column: span 2; }
}
