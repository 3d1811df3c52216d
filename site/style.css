@import "stet/look";

@palette { color: #e8a548; gray: cool }

:root {
  --font-heading: "Iowan Old Style", "Palatino Linotype", Palatino, Georgia, "Liberation Serif", serif;
  --night: #101722;
  --paper: #f5edda;
  --ink: #2b2519;
  --faded-ink: #665a42;
  --brass: #e8b95c;
}

:root, body, main { background: var(--night) }

main { max-width: 80rem; margin: 0 auto; padding: 1rem clamp(0.75rem, 2.5vw, 2rem) 3rem }

.masthead { display: flex; flex-wrap: wrap; align-items: baseline; gap: 0 1.25rem; margin-bottom: 1rem }
.masthead h1 { margin: 0; font-size: 2.2rem; color: var(--paper) }
.masthead p { color: #b3bdcc; font: italic 1.15rem var(--font-heading) }

.bench { display: grid; grid-template-columns: minmax(0, 1fr) 24rem; gap: 1.25rem }

.felt { background: radial-gradient(ellipse at 50% 30%, #1f4a44, #12302e); box-shadow: inset 0 2px 14px rgb(0 0 0 / 0.6) }

/* A brass plate with a screw at each end. */
.plate {
  flex: none;
  min-width: 2.3em;
  padding: 0.2em 0.65em;
  border-radius: 0.22em;
  background:
    radial-gradient(circle at 0.25em 50%, #6b4a14 0.06em, transparent 0.085em),
    radial-gradient(circle at calc(100% - 0.25em) 50%, #6b4a14 0.06em, transparent 0.085em),
    linear-gradient(160deg, #f9e3a1, var(--brass) 45%, #c08f32);
  box-shadow: inset 0 0 0 1px #8f6a22, 0 2px 3px rgb(0 0 0 / 0.35);
  color: #3a2807;
  font: bold 1.25rem / 1.15 var(--font-heading);
  font-variant-numeric: lining-nums;
  text-align: center;
}

@media (max-width: 60rem) {
  .bench { grid-template-columns: minmax(0, 1fr) }
}
