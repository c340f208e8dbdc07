.review { width: min(52rem, 100vw - 1.5rem); max-width: none }
h2 { font: 600 1.5rem var(--font-heading); outline: none }

.proofs {
  display: grid;
  grid-template-columns: repeat(auto-fit, minmax(16rem, 1fr));
  gap: 0.8rem;
  margin: 0.8rem 0;
}

.proof svg {
  display: block;
  width: 100%;
  height: clamp(7rem, 20vw, 11rem);
  border: 1px solid var(--rule);
  border-radius: 12px;
  background: var(--paper);
}

ul { margin: 0.4rem 0 0; padding: 0; list-style: none }
li { margin: 0; color: var(--weak) }
li button { color: var(--weak); text-align: start; white-space: pre-wrap }
li b { color: var(--side); font: 600 1.15rem var(--font-heading) }

footer { display: flex; flex-wrap: wrap; justify-content: end; gap: 0.5rem; margin-top: 1rem }

/* The second picture starts out as the first, and is seen to turn. */
@media (prefers-reduced-motion: no-preference) {
  .proof.turned svg :global(> *) { animation: half-turn 1.3s 0.3s ease-in-out backwards }
}

@keyframes half-turn {
  from { rotate: -180deg }
}
