.controls { display: flex; flex-wrap: wrap; align-items: center; gap: 0.5rem; padding: 0.75rem 1rem; outline: none }
.controls > button { min-height: 2.75rem; font-size: 1rem }
.shake { min-width: 11rem }

@media (max-width: 40rem) {
  .controls > button { flex: 1 1 40%; min-width: 0; padding-inline: 0.25rem; font-size: 0.875rem }
}
