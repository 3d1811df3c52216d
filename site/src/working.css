section { padding: 0.75rem 0 1rem }
p { margin: 0; color: var(--faded-ink) }
p + p { margin-top: 0.5rem }
b { color: var(--ink) }
h3 { margin: 0.9rem 0 0.25rem; font: bold 1.1rem var(--font-heading) }

.scroller { margin: 0.5rem 0; overflow-x: auto }
table { display: table; width: auto; margin: 0 auto; border: 0 }
tr, th, td { height: auto; padding: 1px 3px; border: 0; background: none; color: var(--ink); text-align: center }
th span, .hands span { display: grid; place-content: center; min-width: 1.35rem; height: 1.35rem; border-radius: 4px; font-size: 0.75rem; font-weight: bold }
tbody th span, .hands span { border-radius: 50%; background: var(--brass) }
.struck { background: #e5d9ba; color: var(--faded-ink); text-decoration: line-through }

.hands { display: grid; grid-template-columns: repeat(auto-fill, 3rem); gap: 0.25rem; margin: 0.5rem 0; padding: 0; list-style: none }
.hands li { display: flex; align-items: center; gap: 0.25rem; margin: 0; font-weight: bold; cursor: default }

#polynomial { color: var(--ink); font-size: 1.15rem; text-align: center }
