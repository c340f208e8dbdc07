.toolbar { display: flex; flex-wrap: wrap; align-items: center; gap: 0.3rem }
.end { margin-inline-start: auto }
select { width: auto }
