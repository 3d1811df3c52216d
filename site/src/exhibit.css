.exhibit { display: flex; flex: 0 1 11rem; flex-direction: column; align-items: center; justify-content: start; gap: 0.15rem; min-width: 0; height: auto; padding: 0 0 0.5rem; border-radius: 6px; white-space: normal }
canvas { width: 100%; height: auto }

.name { color: #f0e4c6; font: 0.95rem / 1.2 var(--font-heading); text-align: center }
.name small { color: #c9b98e; font-size: 0.85em; white-space: nowrap }
