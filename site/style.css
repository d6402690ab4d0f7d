@import "stet/look";

@palette { color: #f2b52b; gray: warm }

:root {
  --font-heading: "Iowan Old Style", "Palatino Linotype", Palatino, Georgia, serif;
  --font-size: 0.875rem;
}

body {
  background: radial-gradient(circle at 50% 45%, #22301f, #101712 60%) fixed #101712;
}

h1, h2 {
  font-weight: 500;
}

/* A note's color runs from russet for the melody's lowest to cream for its highest. */
.shaded {
  --note-color: oklch(
    calc(0.5 + 0.42 * var(--shade))
    calc(0.14 - 0.05 * var(--shade))
    calc(38 + 60 * var(--shade))
  );
}

.shaded.rest {
  --note-color: #43301f;
}

circle.shaded {
  fill: var(--note-color);
}
