p {
  display: grid;
  place-items: center;
  min-height: 2.3rem;
  margin: 0;
  padding: 0.25rem 0.75rem;
  border-radius: 0 0 14px 14px;
  background: var(--muted);
  font-size: 0.9rem;
  line-height: 1.25;
  text-align: center;
}

.refused { background: #8c1f35 }

@container (max-width: 42rem) {
  p { min-height: 2.6rem; font-size: 0.8rem }
}

@media (min-width: 560px) and (max-width: 1050px) and (max-height: 500px) {
  p { padding-inline: 0.4rem; border-radius: 14px; font-size: clamp(0.7rem, 7cqw, 0.9rem) }
}
