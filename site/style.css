@import "stet/look";

/* The colors are adire indigo, and the yellow of a danfo bus. */
@palette { color: #34409a; gray: warm }

:root {
  --font-heading: "Iowan Old Style", "Palatino Linotype", Palatino, Georgia, "Liberation Serif", serif;
  --radius: 0.6rem;
  --gutter: clamp(0.75rem, 2.5vw, 2rem);
  --danfo: #f6bd2b;
  --night: #171b3c;
  --paper: light-dark(#f9f5ec, #121320);
  --background: light-dark(#fff, #171929);
  --card: light-dark(#fff, #1b1d31);
  --border: light-dark(#e5e0d5, #30334f);
}

body,
.shell {
  background: var(--paper);
}

.shell > header {
  padding-inline: max(var(--gutter), (100% - 88rem) / 2 + var(--gutter));
}

.shell > main {
  display: grid;
  grid-template-columns: minmax(0, 1fr);
  align-content: start;
  gap: 1rem;
  width: 100%;
  max-width: 88rem;
  margin-inline: auto;
  padding: 1rem var(--gutter) 3rem;
}

.brand {
  font-family: var(--font-heading);
  font-size: 1.2rem;
  white-space: nowrap;
}

h1,
h2,
h3,
p {
  margin: 0;
  overflow-wrap: anywhere;
}

h1 {
  font-size: clamp(1.6rem, 3vw, 2.3rem);
  line-height: 1.15;
}

h2 {
  font-family: var(--font-heading);
  font-size: 1.3rem;
}

.screen-head {
  display: flex;
  flex-wrap: wrap;
  align-items: center;
  justify-content: space-between;
  gap: 0.75rem 2rem;
}

.screen-head hgroup {
  flex: 1 1 22rem;
}

.panel {
  width: auto;
  margin: 0;
  padding: 0.25rem 1rem;
  border: 1px solid var(--border);
  border-radius: var(--radius);
  background: var(--background);
}

.panel td {
  white-space: normal;
}

dialog h2 {
  margin-bottom: 0.5rem;
}

.eyebrow {
  color: var(--muted-foreground);
  font-family: var(--font-sans);
  font-size: 0.72rem;
  font-weight: 600;
  letter-spacing: 0.09em;
  text-transform: uppercase;
}

@media (prefers-reduced-motion: reduce) {
  * {
    animation: none !important;
    transition: none !important;
  }
}

@media print {
  :root {
    --paper: #fff;
  }

  .shell > header {
    display: none;
  }

  .shell > main {
    padding: 0;
  }
}
