.stage { position: relative; align-self: start; overflow: hidden; border-radius: 14px; background: #1a2434 }

/* The cloth is denim: a diagonal twill over uneven threads. */
canvas {
  display: block;
  cursor: grab;
  touch-action: none;
  outline-offset: -3px;
  width: 100%;
  height: min(max(100svh - 13.5rem, 20rem), 44rem, 100vw);
  background:
    radial-gradient(ellipse at 50% 40%, transparent 35%, rgb(4 10 24 / 0.5)),
    repeating-linear-gradient(120deg, rgb(255 255 255 / 0.05) 0, transparent 2px, rgb(0 0 0 / 0.1) 4px, rgb(255 255 255 / 0.05) 5px),
    repeating-linear-gradient(90deg, transparent 0 11px, rgb(255 255 255 / 0.015) 11px 13px),
    #2c4a75;
}

.held { cursor: grabbing }
.hint { position: absolute; inset: 0.75rem 1rem auto; width: fit-content; margin: 0 auto; padding: 0.2rem 0.9rem; border-radius: 1rem; background: rgb(18 34 60 / 0.8); color: #d3deee; font: italic clamp(1rem, 1.5vw, 1.2rem) var(--font-heading); text-align: center; pointer-events: none }
