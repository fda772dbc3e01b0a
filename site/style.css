@import "stet/look";

@palette { color: #d2a548 }

:root {
  --night: #131124;
  --cloth: #1d1a33;
  --line: #37325a;
  --ink: #f4ede1;
  --faint: #aaa4c8;
  --brass: #e2b85c;
  --font-heading: "Iowan Old Style", "Palatino Linotype", Palatino, Georgia, serif;
  --font-size: 15px;
}

/* The page is always dark, and the widgets take their colors from these. */
:root.dark {
  --background: var(--night);
  --foreground: var(--ink);
  --card: #282445;
  --popover: var(--cloth);
  --muted: #282445;
  --secondary: #332e57;
  --secondary-foreground: var(--ink);
  --accent: #37325a;
  --muted-foreground: var(--faint);
  --border: var(--line);
  --input: #8a84b6;
  --primary-text: var(--brass);
  --primary: var(--brass);
  --primary-foreground: #231803;
}

h1, h2, h3, p { margin: 0 }
h2, h3 { font-family: var(--font-heading); letter-spacing: 0 }
canvas { display: block }
dialog.confirm p { margin-top: 8px }

.school { max-width: 1560px; margin: 0 auto; padding: 0 20px 20px }
.panel { border: 1px solid var(--line); border-radius: 14px; background: var(--cloth) }

main { display: grid; grid-template-columns: minmax(0, 1fr) 320px; align-items: start; gap: 12px }
.column { display: grid; grid-template-columns: minmax(0, 1fr); gap: 12px }

@media (max-width: 1060px) {
  .school { padding: 0 10px 16px }
  main { grid-template-columns: minmax(0, 1fr) }
}

/* A notice's two buttons go below its words when the screen is narrow for the font. */
@media (width < 22em) {
  .toast { flex-wrap: wrap; justify-content: flex-end }
  .toast:has(> button + button) > span { flex-basis: 100% }
}

/* On a laptop's screen everything closes up, so that the whole bench is in sight during play. The
   views' style sheets use the same figures. */
@media (min-width: 1061px) and (max-height: 800px) {
  .column { gap: 6px }
}
