@import "stet/look";

@palette { color: #f3c877; gray: cool }

:root {
  --font-heading: "Iowan Old Style", "Palatino Linotype", Palatino, Georgia, "Liberation Serif", serif;
  --night: #0c0f26;
  --raised: #161a3a;
  --line: #292d58;
  --dim: #a5aad2;
  --gold: #f3c877;
  --frost: #a9c0ff;
  --ember: #ff8a7a;
  color-scheme: dark;
}

.page {
  display: grid;
  grid-template: "header header" auto "editor stage" minmax(0, 1fr) / 29rem minmax(0, 1fr);
  height: 100dvh;
  min-height: 30rem;
  background: var(--night);
  --background: var(--night);
  --popover: var(--raised);
  --card: var(--raised);
  --secondary: #262b57;
  --muted: #262b57;
  --accent: #262b57;
  --muted-foreground: var(--dim);
  --border: var(--line);
}

.page > header {
  grid-area: header;
  display: flex;
  flex-wrap: wrap;
  align-items: center;
  gap: 0.25rem 1rem;
  padding: 0.5rem 1rem;
  border-bottom: 1px solid var(--line);
}

nav { flex: 1; display: flex; flex-wrap: wrap; justify-content: center; align-items: center; gap: 0.25rem 0.75rem; min-width: 0 }

/* An autumn isn't flashed up while the player's own sky is being read. */
.loading > :is(.stage, aside) { visibility: hidden }

h1 { margin: 0; color: var(--gold); font-size: 1.45rem; font-weight: 400; letter-spacing: 0.01em }

.stage { grid-area: stage }
.stage > [role=tabpanel] { height: 100%; margin: 0; padding: 0; display: grid; grid-template: minmax(0, 1fr) auto / minmax(0, 1fr) }


/* Toasts go at the top, clear of the main button. */
.toasts { --toasts-inset: 4rem 1rem auto auto }

/* On a narrow screen the page scrolls, and the picture stays in view above the rules. */
@media (width < 60rem) {
  :root { --picture-height: min(100vw, 44svh); scroll-padding-top: var(--picture-height) }
  .page { display: block; height: auto; min-height: 100dvh }
  .page > header { gap: 0; padding-block: 0.4rem 0 }
  nav { order: 1; flex-basis: 100%; padding-bottom: 0.25rem }
  .toasts { --toasts-inset: 6.75rem 1rem auto auto }
  h1 { flex: 1; font-size: 1.25rem }
  .stage, .stage > [role=tabpanel] { display: contents }
}
