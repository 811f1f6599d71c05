@import "stet/look";
@import "./phone.css";

@palette { color: #ffc94d }

:root {
  color-scheme: dark;
  --font-heading: "Iowan Old Style", "Palatino Linotype", Palatino, Georgia, serif;
  --radius: 10px;

  --night: #100f24;
  --panel: #1b1a36;
  --line: #34325a;
  --cream: #fff3dc;
  --haze: #b4b0d4;
  --lamp: #ffd66b;
  --alarm: #ff6f7d;
  --thick: #ff9352;
  --thin: #6fe3e0;

  /* The width of the longest forecast, and the clock's font and padding where it's short of room.
     timeline.css lays out the clock by these, and phone.css makes room for it by them. */
  --forecast-ems: 14.5;
  --clock-font: 0.75rem;
  --clock-padding: 0.6rem;
}

/* The page is always dark, and Stet's own parts take the same night colors. */
:root.dark {
  --background: #100f24;
  --foreground: #fff3dc;
  --card: #1b1a36;
  --popover: #1b1a36;
  --muted: #26244a;
  --muted-foreground: #b4b0d4;
  --secondary: #26244a;
  --accent: #26244a;
  --border: #34325a;
}

html, body { background: var(--night); color: var(--cream) }

/* Anything that stands for one gauge of cable takes its color from here. */
.thick { --gauge: var(--thick) }
.thin { --gauge: var(--thin) }

/* A tooltip can lie over the map, and mustn't take a press that's meant for it. */
.tip { pointer-events: none }

@media (prefers-reduced-motion: reduce) {
  * { animation: none !important; transition: none !important }
}
