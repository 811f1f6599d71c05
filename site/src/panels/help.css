.help { display: grid; grid-template-columns: 1fr 1fr; gap: 0.5rem }
.hint { margin: 0; color: var(--haze); font-size: 0.8rem }

.instructions { width: min(36rem, 100vw - 2rem); font-size: 0.9rem }
.instructions h2 { outline: none; font: 1.8rem/1.2 var(--font-heading) }
.instructions p { color: var(--cream) }
.instructions b { color: var(--lamp) }
.keyboard p { margin-bottom: 0.5rem }
