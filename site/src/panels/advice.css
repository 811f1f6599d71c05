.advice {
  display: flex;
  min-height: 2.3rem;
  border-radius: 0 0 14px 14px;
  background: var(--muted);
  font-size: 0.9rem;
  outline: none;
}

p {
  display: grid;
  flex: 1;
  place-items: center;
  margin: 0;
  padding: 0.25rem 0.75rem;
  line-height: 1.25;
  text-align: center;
}

button { flex: none; width: 2.75rem; height: auto; min-height: 0; color: var(--cream) }

.connect { width: auto; padding: 0 0.6em; border: 2px solid var(--gauge); background: var(--panel); font-size: inherit }
.meters { white-space: nowrap }

.refused { background: #8c1f35 }

@container (max-width: 42rem) {
  .advice { min-height: 2.6rem; font-size: 0.8rem }

  /* The button takes two lines, and the advice beside it up to three, without growing over the map. */
  .connect { width: min-content; line-height: 1.15; white-space: normal }
  p:has(+ .connect) { padding: 0.1rem 0.4rem; line-height: 1.1 }
}
