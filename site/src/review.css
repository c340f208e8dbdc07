.review { width: min(52rem, 100vw - 1.5rem); max-width: none }
h2 { font: 600 1.5rem var(--font-heading) }

.proofs { display: grid; grid-template-columns: repeat(auto-fit, minmax(16rem, 1fr)); gap: 0.8rem; margin: 0.8rem 0 }
.proof svg { display: block; width: 100%; height: clamp(7rem, 20vw, 11rem); border: 1px solid var(--rule); border-radius: 12px; background: var(--paper) }

ul { margin: 0.4rem 0 0; padding: 0; list-style: none }
li { margin: 0 }
li button { color: var(--weak); white-space: pre }
li b { color: var(--side); font: 600 1.15rem var(--font-heading) }

footer { display: flex; flex-wrap: wrap; justify-content: end; gap: 0.5rem; margin-top: 1rem }
