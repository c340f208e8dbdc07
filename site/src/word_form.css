.choosing { display: flex; flex-wrap: wrap; align-items: center; gap: 0.4rem 1.2rem }

.words {
  display: flex;
  flex-flow: row nowrap;
  align-items: center;
  gap: 0.5rem;
  width: auto;
  margin: 0;
}

input {
  width: 9.5rem;
  min-width: 0;
  background: var(--paper);
  color: var(--side);
  font: italic 600 1.25rem var(--font-heading);
}

button { white-space: nowrap }

.words button { border: 1px solid var(--input); background: var(--paper) }

.ideas {
  display: flex;
  align-items: center;
  gap: 0.1rem;
  min-width: 0;
  overflow-x: auto;
  white-space: nowrap;
}

.ideas .note { margin-right: 0.3rem }
.ideas button { font: italic 1rem var(--font-heading) }

.alert { flex-basis: 100% }

@media (width < 600px) {
  .words { width: 100%; gap: 0.3rem }
  input { flex: 1; width: 0; padding-inline: 0.5rem; font-size: 1.05rem }
}
