.week { gap: 0.15rem; border: 0; box-shadow: none }

.week :global([role="tab"]) {
  flex: 1;
  gap: 0.3rem;
  margin: 0;
  padding: 0.4rem 0.5rem;
  border: 0;
  border-radius: var(--radius);
  font-size: 0.8rem;
}

.week :global([aria-selected="true"]) { background: var(--panel); box-shadow: inset 0 0 0 1px var(--lamp) }

@media (max-width: 1200px) {
  .week :global([role="tab"]) { flex-direction: column; gap: 0; height: auto; padding: 0.2rem 0.4rem }
}
