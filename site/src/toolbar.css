.toolbar { display: flex; flex-wrap: wrap; align-items: center; gap: 0.3rem }
.end { display: flex; margin-inline-start: auto }
select { width: auto }
:is(.segmented, .end) button { gap: 0.3rem; padding-inline: 0.5rem }

@media (width < 600px) {
  .toolbar { gap: 0.15rem }

  /* The tools get a row of their own, with each name under its icon. */
  .segmented { display: flex; flex: 1 0 100% }

  .segmented button {
    flex: 1;
    flex-direction: column;
    gap: 0.1rem;
    height: auto;
    padding: 0.3rem 0;
    font-size: 0.78rem;
  }
}
