section { display: grid; gap: 0.5rem; margin-top: 0.8rem }
h2 { margin: 0; font: 600 1.25rem var(--font-heading) }

ul {
  display: grid;
  grid-template-columns: repeat(auto-fill, minmax(15rem, 1fr));
  gap: 0.8rem;
  margin: 0;
  padding: 0;
  list-style: none;
  outline: none;
}

li {
  margin: 0;
  overflow: hidden;
  border-radius: 12px;
  background: var(--paper);
  box-shadow: 0 1px 2px #0002;
}

/* The title has a row to itself, since three buttons would leave it little of a narrow card. */
li > div { display: flex; flex-wrap: wrap; align-items: center; padding: 0.2rem 0.4rem 0.4rem }
li > div > :last-child { margin-inline-start: auto }

h3 {
  flex: 100%;
  margin: 0;
  padding: 0 0.6rem;
  font: italic 1.05rem var(--font-heading);
  overflow-wrap: anywhere;
}

.picture { display: block; width: 100%; padding: 0.8rem 1rem 0; overflow: hidden; background: none }
.picture svg { display: block; width: 100%; height: 7rem; transition: rotate 0.9s ease-in-out }
.picture[aria-pressed="true"] svg { rotate: 180deg }
