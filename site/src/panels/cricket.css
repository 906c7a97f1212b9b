.cricket {
  display: grid;
  grid-template-columns: 50px auto 1fr;
  gap: 6px 10px;
  padding: 10px 12px;
  background: #efe0bf;
  color: var(--ink);
}

svg { grid-row: span 2; align-self: center; width: 100%; }
small { align-self: center; color: #6b5644; font-style: italic; }
p, .room { grid-area: 1 / 2 / auto / span 2; margin: 0; font-size: 0.98rem; line-height: 1.2; }
.room { visibility: hidden; }
.room::before { content: attr(data-words); }
button { justify-self: start; background: #35602b; color: #fff; white-space: normal; outline-color: var(--ink); }
button:hover:enabled { background: #447838; }

@media (max-width: 899px), (max-height: 500px) {
  .cricket { border-radius: 10px; }
}
