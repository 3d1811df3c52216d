@import "stet/look";

@palette { color: #e8a548; gray: cool }

:root {
  --font-heading: "Iowan Old Style", "Palatino Linotype", Palatino, Georgia, "Liberation Serif", serif;
  --night: #101722;
  --paper: #f5edda;
  --ink: #2b2519;
  --faded-ink: #665a42;
  --brass: #e8b95c;
}

:root, body, main { background: var(--night) }

main { max-width: 80rem; margin: 0 auto; padding: 1rem clamp(0.75rem, 2.5vw, 2rem) 3rem }

.masthead { display: flex; flex-wrap: wrap; align-items: baseline; gap: 0 1.25rem; margin-bottom: 1rem }
.masthead h1 { font-size: 2.2rem; color: var(--paper) }
.masthead p { color: #b3bdcc; font: italic 1.15rem var(--font-heading) }

.bench { display: grid; grid-template-columns: minmax(0, 1fr) 24rem; gap: 1.25rem }

@media (max-width: 60rem) {
  .bench { grid-template-columns: minmax(0, 1fr) }
}
