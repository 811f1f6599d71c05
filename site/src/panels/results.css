.results {
  width: min(26rem, 100vw - 2rem);
  border: 1px solid var(--line);
  background: radial-gradient(20rem 11rem at 50% 0, #7a4a9455, transparent), var(--panel);
  color: var(--cream);
}

.prize { font-size: 3.6rem; line-height: 1; text-align: center }
h2 { margin: 0.5rem 0 1rem; font: 1.8rem/1.2 var(--font-heading); text-align: center }

.takings { display: grid; grid-template-columns: 1fr 1fr; gap: 0.6rem; margin: 0 0 1rem }
.takings div { padding: 0.7rem 0.3rem; border-radius: var(--radius); background: var(--night); text-align: center }
.takings dt, .takings dd { margin: 0; color: var(--haze); font-size: 0.85rem }
.takings .figure { color: var(--lamp); font: 2.3rem/1.2 var(--font-heading) }

ul { margin: 0; padding: 0; list-style: none; font-size: 0.875rem }
li { margin: 0 }
.goals li { display: flex; align-items: center; gap: 0.5rem; padding-block: 0.1rem; color: var(--haze) }
.goals .met { color: var(--lamp) }
.complaints { margin-top: 0.75rem; color: #ffa9b1 }

footer { display: flex; gap: 0.5rem; margin-top: 1rem }
footer button { flex: 1 }
