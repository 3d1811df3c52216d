.exhibit { display: flex; flex: 0 1 auto; width: 9.5rem; max-width: 100%; flex-direction: column; align-items: center; justify-content: start; gap: 0.15rem; min-width: 0; height: auto; padding: 0 0 0.5rem; border-radius: 6px; white-space: normal }
.exhibit:hover { background: rgb(255 255 255 / 0.07) }
canvas { width: 100%; height: auto }

.name, .tag { max-width: calc(100% - 0.5rem); overflow-wrap: anywhere }
.name { color: #f0e4c6; font: 0.95rem / 1.2 var(--font-heading); text-align: center }
.name small { color: #c9b98e; font-size: 0.85em; white-space: nowrap }

.dimmed canvas { opacity: 0.3 }
.dimmed .name, .dimmed small { color: #a3b5ab }
.stamp { padding: 0 0.35rem; border: 1px solid; border-radius: 3px; color: #ffab98; font-size: 0.75rem; font-weight: bold; white-space: nowrap }

/* A paper luggage tag. */
.tag {
  padding: 0.1rem 0.6rem 0.1rem 1.15rem;
  background: radial-gradient(circle at 0.6rem 50%, #12302e 2px, #f5edda 3px);
  clip-path: polygon(0.5rem 0, 100% 0, 100% 100%, 0.5rem 100%, 0 50%);
  color: #8c2f19;
  font: italic bold 0.9rem var(--font-heading);
  rotate: -3deg;
}
