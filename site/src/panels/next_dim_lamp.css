button { border: 2px solid var(--line); background: var(--panel); color: var(--cream) }
button:enabled { border-color: var(--alarm) }
