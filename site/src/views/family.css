.family { margin: 0; padding: 0; list-style: none }
.family:empty { display: none }

li {
  display: grid;
  grid-template-columns: minmax(6rem, 1fr) auto auto;
  align-items: center;
  gap: .3rem .75rem;
  margin: 0;
  padding: .5rem 0;
  border-bottom: 1px solid var(--border);
}

.name { display: flex; align-items: center; gap: .5rem; overflow-wrap: anywhere }
.routine { display: grid; grid-template-columns: auto auto; gap: .1rem .9rem }
.routine label { font-size: .85rem; font-weight: normal }

.new-member { display: grid; grid-template-columns: minmax(0, 1fr) auto; gap: .4rem; max-width: none }
.new-member > * { margin: 0 }
.new-member p { grid-column: 1 / -1 }

@media (max-width: 32rem) {
  li { grid-template-columns: 1fr auto }
  .routine { grid-area: 2 / 1 / 3 / 3 }
}
