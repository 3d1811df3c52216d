/* The frame is mitered wood, with a rope laid inside it. */
.board {
  position: relative;
  margin-top: 1.5rem;
  padding: clamp(1rem, 2vw, 1.75rem);
  border: clamp(8px, 1.4vw, 18px) solid;
  border-color: #8a5630 #6d4022 #57321a #7a4927;
  border-radius: 6px;
  outline: 2px solid #2e1a0c;
}

.board::before {
  content: "";
  position: absolute;
  inset: 2px;
  border: 7px solid;
  border-image: repeating-linear-gradient(45deg, #5c3d18 0, #d9b273 3px, #c79a56 6px, #5c3d18 8px) 7;
  pointer-events: none;
}

header { display: grid; justify-items: center; gap: 0.75rem; margin: 0.5rem 0 2.25rem; text-align: center }
h2 { padding-inline: 1.1em; font-size: 1.6rem }
h2, h3, p { margin: 0 }
p { color: #c5d3c8; font: italic 1.05rem var(--font-heading) }
footer { display: flex; flex-wrap: wrap; justify-content: space-between; align-items: center; margin-top: 1rem; padding-left: 0.5rem }

.panels { display: flex; flex-wrap: wrap; gap: 1.9rem 0.75rem }

.panel { flex: auto; display: flex; flex-direction: column; align-items: center; max-width: 100%; border: 1px solid rgb(232 185 92 / 0.25); border-radius: 8px; scroll-margin: 30vh }
.panel h3 { margin-top: -0.8em }
.current { border-color: var(--brass); background: rgb(255 226 150 / 0.09); box-shadow: 0 0 24px rgb(255 210 110 / 0.25) }
.tarnished { filter: saturate(0.45) brightness(0.8) }

.pegs { flex: auto; display: flex; flex-wrap: wrap; justify-content: space-evenly; gap: 0.3rem; width: 100%; padding: 0.3rem }

/* A knot and its peg share one strip of darker felt. */
.peg { display: grid; grid-template-columns: minmax(0, 1fr); align-content: end; width: 9.5rem }
.paired { grid-template-rows: 1fr auto; border-radius: 6px; background: rgb(0 0 0 / 0.18) }

/* An empty peg. */
.vacant { display: grid; place-content: center; justify-items: center; gap: 0.6rem; width: 9.5rem; max-width: 100%; min-height: 6.5rem; padding: 0 0.25rem; color: #9db3a8; font-size: 0.9rem; text-align: center }
.vacant::before { content: ""; width: 11px; height: 11px; border-radius: 50%; background: radial-gradient(circle at 35% 30%, #f9e3a1, #96701f); box-shadow: 1px 3px 3px #0009 }

/* Three knots fit across a phone. The other pegs have longer labels. */
@media (max-width: 40rem) {
  .peg { flex: auto; width: 8.5rem; max-width: 9.5rem }
  .paired { width: 5.75rem }
  .peg .vacant { min-height: 4.5rem }
}
