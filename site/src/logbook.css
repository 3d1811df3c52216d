/* The sheet is as tall as the stage, so a growing list never pushes the board about. */
.logbook {
  contain: size;
  overflow-y: auto;
  scrollbar-width: thin;
  padding: 0.25rem 1.25rem;
  border-radius: 14px;
  background: var(--paper);
  color: var(--ink);
}

section { padding: 0.8rem 0 }
.verdict { margin: 0; padding: 0; border-bottom: 1px solid #d5c7a3 }
section + section { border-top: 1px solid #d5c7a3 }
h2 { display: flex; justify-content: space-between; align-items: baseline; margin: 0 0 0.25rem; font: bold 1.35rem var(--font-heading) }
h2 small { font: 0.875rem var(--font-sans); color: var(--faded-ink); letter-spacing: 0 }
p { margin: 0; color: var(--faded-ink) }
.link { margin-top: 0.35rem; color: #8c2f19; text-decoration: underline }

.instructions p + p { margin-top: 0.4rem }
.instructions b { color: var(--ink) }

.reading { display: flex; justify-content: space-between; align-items: center; gap: 1rem }
.reading .plate { font-size: 2.6rem }

.felt { display: flex; justify-content: center; margin: 0.5rem 0; padding: 0.25rem; border-radius: 8px }

#survey { margin-bottom: 0.35rem; color: var(--ink); font-weight: 600 }

.passes { display: grid; grid-template-columns: repeat(auto-fill, minmax(3.8rem, 1fr)); gap: 4px; margin: 0.5rem 0 0; padding: 0; list-style: none }
.passes li { margin: 0; padding: 2px 0; border: 1px solid #2c4a75; border-radius: 5px; color: #223b60; font-size: 0.78rem; text-align: center; white-space: nowrap; cursor: default }
.passes .over { background: #2c4a75; color: white }
.passes .picked { background: #ff8a70; border-color: #a33a22; color: var(--ink) }

@media (max-width: 60rem) {
  .logbook { contain: none }
}
