@import "stet/look";

@palette { color: #f2b52b; gray: warm }

:root {
  --font-heading: "Iowan Old Style", "Palatino Linotype", Palatino, Georgia, serif;
  --gold: #f2b52b;
  --font-size: 0.875rem;
}

html {
  background: #101712;
}

body {
  background: radial-gradient(circle 60vmin at 50% 45vh, #22301f, transparent);
}

h1, h2, h3, p {
  margin: 0;
}

h1, h2 {
  font-family: var(--font-heading);
  font-weight: 500;
}

/* A note's color runs from russet for the melody's lowest to cream for its highest. */
.shaded {
  --note-color: oklch(
    calc(0.5 + 0.42 * var(--shade))
    calc(0.14 - 0.05 * var(--shade))
    calc(38 + 60 * var(--shade))
  );
}

.shaded.rest {
  --note-color: #43301f;
}

.panel {
  display: flex;
  flex-direction: column;
  gap: 0.55rem;
}

.panel h2 {
  font-size: 1.2rem;
}

.hint {
  color: var(--muted-foreground);
  font-size: 0.8rem;
}

.choices {
  display: flex;
  flex-wrap: wrap;
  gap: 0.25rem;
}

.choices button {
  min-height: 1.8rem;
  padding: 0 0.6rem;
  border-radius: 1rem;
  font-size: 0.78rem;
}

button {
  align-items: center;
}

button[aria-pressed="true"] {
  border-color: var(--gold);
  background: #3a3012;
  color: #ffe7a3;
}

input[type="range"] {
  width: 100%;
}
