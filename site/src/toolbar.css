.toolbar { display: flex; flex-wrap: wrap; align-items: center; gap: 0.3rem }
.end { display: flex; margin-inline-start: auto }
select { width: auto }

@media (width < 600px) {
  .toolbar { gap: 0.15rem }
  .tool-name { display: none }
}
