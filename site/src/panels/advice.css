p {
  display: grid;
  place-items: center;
  min-height: 2.3rem;
  margin: 0;
  padding: 0.25rem 0.75rem;
  border-radius: 0 0 14px 14px;
  background: var(--muted);
  font-size: 0.9rem;
  line-height: 1.25;
  text-align: center;
}

.refused { background: #8c1f35 }

@container (max-width: 42rem) {
  p { min-height: 2.6rem; font-size: 0.8rem }
}
