.help { display: grid; grid-template-columns: 1fr 15rem; align-items: start; gap: 16px 40px; }
p, ul { margin: 0 0 12px; }
.help :global(kbd) { color: var(--paper); border-color: #ffe2c455; }
b { color: var(--gold); }

@media (max-width: 899px) {
  .help { grid-template-columns: 1fr; }
}

/* A phone has no keys, but a narrow window may. */
@media (max-width: 899px) and (pointer: coarse) {
  .help :global(dl) { display: none; }
}
