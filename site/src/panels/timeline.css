.timeline {
  display: flex;
  align-items: center;
  gap: 0.9rem;
  height: 2.25rem;
  padding-inline: 1rem;
  background: var(--muted);
  font-size: 0.875rem;
  white-space: nowrap;
}

#clock { font-size: 1.15rem; font-variant-numeric: tabular-nums }
input { flex: 1; min-width: 0 }
span b { color: var(--lamp) }

/* There's room for the longest forecast, so that the track keeps its length as that changes. */
.notes { display: grid; min-width: 14.5em; line-height: 1.1; text-align: end }
#forecast + #mark { color: var(--haze); font-size: 0.72rem }

@media (max-width: 640px) {
  .timeline { gap: 0.5rem; padding-inline: 0.6rem; font-size: 0.75rem }
}
