@import "stet/look";

@palette { color: #8a5a1c; gray: warm }

/* Each view's own styles are beside it, in site/src. */
:root {
  --font-heading: "Iowan Old Style", "Palatino Linotype", Palatino, Charter, Georgia, serif;
  --radius: 10px;
  --margin: max(1rem, 2vw, (100vw - 92rem) / 2);

  --paper: light-dark(#f6f1e7, #171512);
  --belfry: light-dark(#26221f, #0e0d0b);
  --on-belfry: #f7f1e3;

  /* Blue is early and red is late, everywhere on the page. */
  --early: light-dark(#1f6cb0, #6cb2f0);
  --late: light-dark(#c2411f, #ff8f6b);
  --on-beat: light-dark(#9a9184, #857d71);
}

html,
body {
  background: var(--paper);
}

h2 {
  font-family: var(--font-heading);
}

main {
  display: grid;
  grid-template-columns: minmax(0, 1fr);
  gap: 1rem;
  padding: 1.1rem var(--margin) 3rem;
}

.heading {
  display: grid;
  grid-template-columns: var(--side) minmax(0, 1fr);
  align-items: center;
  gap: 1rem;
}

/* It's the drop zone, so it has to fill the window however little is on it. */
.page {
  --side: 19rem;

  min-height: 100dvh;
}

.heading h2 {
  margin: 0;
  font-size: 1.35rem;
  overflow-wrap: anywhere;
}

.heading hgroup p {
  margin: 0;
  font-size: 0.875rem;
}

.dashboard {
  display: grid;
  grid-template-columns: var(--side) minmax(0, 1fr);
  align-items: start;
  gap: 1rem;
}

.charts {
  display: grid;
  grid-template-columns: minmax(0, 1fr);
  gap: 0.75rem;
}

.details {
  display: flex;
  flex-wrap: wrap;
  align-items: start;
  gap: 0.75rem;
}

.panel {
  min-width: 0;
  padding: 0.85rem 1rem;
  border: 1px solid var(--border);
  border-radius: var(--radius);
  background: var(--card);
}

.panel h3 {
  margin: 0;
  font: 600 1.05rem/1.3 var(--font-heading);
}

.hint {
  margin: 0.1rem 0 0.6rem;
  color: var(--muted-foreground);
  font-size: 0.8rem;
}

/* These set --tone, which is the color of whatever shows an error. */
.early {
  --tone: var(--early);
}

.late {
  --tone: var(--late);
}

.on_beat {
  --tone: var(--on-beat);
}

@media (max-width: 66rem) {
  .heading,
  .dashboard {
    grid-template-columns: minmax(0, 1fr);
  }
}
