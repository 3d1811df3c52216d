.controls { display: flex; flex-wrap: wrap; align-items: center; gap: 0.5rem; padding: 0.75rem 1rem; outline: none }
.controls > button { min-height: 2.75rem }
.shake { min-width: 10rem }
.routes { display: flex; align-items: center; gap: 0.5rem; margin-left: auto; color: #b3bdcc }
.routes [aria-pressed="true"] { background: #3f6494; color: white }

@media (max-width: 40rem) {
  .controls > button { flex: 1 1 40%; min-width: 0; padding-inline: 0.25rem; font-size: 0.875rem }
}
