main {
  /* The board is as wide as it can be while all of it fits in the window's height. */
  --board-width: max(44rem, (100dvh - 12.5rem) * 1.54);

  display: grid;
  grid-template:
    "header header" auto
    "board story" auto
    "board aside" 1fr
    / minmax(0, var(--board-width)) 21rem;
  justify-content: center;
  gap: 0.5rem 1.25rem;
  padding: 0.5rem 1rem 0;
}

header {
  grid-area: header;
  display: flex;
  flex-wrap: wrap;
  align-items: center;
  justify-content: space-between;
  gap: 0.25rem 1rem;
}

h1 { margin: 0; font-size: 1.7rem; font-weight: 400 }
h1 em { color: var(--lamp); text-shadow: 0 0 1.2rem #ffb84d88 }

hgroup { grid-area: story; margin: 0 }
h2 { margin: 0; font: 1.6rem/1.2 var(--font-heading) }
hgroup p { margin: 0.25rem 0 0; color: var(--haze); font-size: 0.875rem }

aside { grid-area: aside; display: grid; align-content: start; gap: 0.6rem; padding-bottom: 0.5rem }
.best { display: flex; align-items: center; gap: 0.75rem }
.best button { flex: none }
#best { margin: 0; color: var(--haze); font-size: 0.8rem }

.board { grid-area: board; margin: 0; padding: 0 }

/* Only a desktop's scene has this name, since phone.css takes it away. */
.scene { container: desktop / inline-size; overflow: hidden; border-radius: 14px 14px 0 0 }

/* The reels stay in reach when the map is taller than the window. */
.dock { position: sticky; bottom: 0; container-type: inline-size; background: var(--night) }

@media (max-height: 740px) {
  main { --board-width: max(44rem, (100dvh - 15.5rem) * 1.81) }
}

@media (max-width: 1050px) {
  main { grid-template: "header" "story" "board" "aside" / minmax(0, 1fr); padding-inline: 0.5rem }
}
