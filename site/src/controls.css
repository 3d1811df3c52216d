.controls { display: flex; flex-wrap: wrap; align-items: center; gap: 0.5rem; padding: 0.75rem; outline: none }
.controls > button { min-height: 2.75rem }
.controls > button:not(.primary, .ghost) { background: #2c4262 }
.controls > button:not(.primary):enabled:hover { background: #38547d }
.controls > .ghost { padding-inline: 0.25rem }
.segmented { background: var(--night) }
.shake { min-width: 10rem }
.routes { display: flex; align-items: center; gap: 0.5rem; margin-left: auto; color: #b3bdcc }
.routes [aria-pressed="true"] { background: #3f6494; color: white }

@media (max-width: 40rem) {
  .controls > button { flex: 1 1 40%; min-width: 0; padding-inline: 0.25rem; font-size: 0.875rem }
  .routes { flex: 1 1 100%; margin: 0 }
  .routes .segmented, .routes button { flex: 1 }
}
