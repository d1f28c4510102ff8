.kitchen {
  display: grid;
  grid-template-columns: 1.4fr 2.35fr 5.65fr 1.4fr 2fr;
  gap: .5rem;
}

.lane {
  display: flex;
  flex-direction: column;
  min-width: 0;
  border: 1px solid color-mix(in oklab, var(--tint) 35%, transparent);
  border-radius: 1rem;
  background: color-mix(in oklab, var(--tint) 15%, var(--card));
}

[data-place=stove] { --tint: #e8762b }
[data-place=fridge] { --tint: #35a383 }
[data-place=freezer] { --tint: #3d97dd }
[data-place=thawing] { --tint: #8b7be0 }
[data-place=table] { --tint: #b98a3c }

header {
  display: flex;
  flex-wrap: wrap;
  align-items: center;
  justify-content: space-between;
  column-gap: .5rem;
  padding: .6rem .6rem .1rem;
}

h2 { display: flex; align-items: center; gap: .3rem; margin: 0; font-size: .95rem }
h2 :global(svg) { width: 1rem; color: color-mix(in oklab, var(--tint) 75%, var(--foreground)) }
.total { padding: 0 .45rem; border-radius: 1rem; background: var(--card); font-size: .78rem; font-weight: 600 }

.shelf { position: relative; display: grid; flex: 1 }

.cards {
  display: grid;
  grid-template-columns: repeat(auto-fill, minmax(5.9rem, 1fr));
  align-content: start;
  gap: .35rem;
  min-height: 6rem;
  margin: 0;
  padding: .5rem;
}

.cards :global(.sortable-row) { position: relative; align-items: stretch; padding: 0; box-shadow: 0 1px 2px #0001 }
.cards :global(.sortable-handle) { position: absolute; top: 0; left: -.3rem; z-index: 1; margin: 0; scale: .85 }

.hint {
  position: absolute;
  inset: .5rem;
  display: grid;
  place-content: center;
  margin: 0;
  padding: .5rem;
  border: 1.5px dashed color-mix(in oklab, var(--tint) 50%, transparent);
  border-radius: .7rem;
  color: var(--muted-foreground);
  font-size: .82rem;
  text-align: center;
  pointer-events: none;
}

.diary { margin: 0; padding: 0 .6rem .5rem; font-size: .78rem; list-style: none }
.diary li { display: flex; align-items: center; gap: .35rem; margin: 0 }
.diary li::before { content: ""; flex: none; width: .55rem; height: .55rem; border-radius: 50%; background: var(--soup) }
.diary small { margin-left: auto; color: var(--muted-foreground); white-space: nowrap }
.put-back { margin: 0 .5rem .5rem }

@media (max-width: 72rem) {
  .kitchen { grid-template-columns: repeat(6, minmax(0, 1fr)) }
  [data-place=stove], [data-place=table] { grid-column: span 2 }
  [data-place=fridge], [data-place=thawing] { grid-column: span 4 }
  [data-place=freezer] { grid-column: span 6 }
}

/* A narrow lane grows when a card is dragged across it, and that would push the next lane out from
   under the finger. So only the last two share a row. */
@media (max-width: 32rem) {
  .lane { grid-column: span 6 }
  [data-place=thawing], [data-place=table] { grid-column: span 3 }
  .cards { grid-template-columns: repeat(auto-fill, minmax(5.7rem, 1fr)); min-height: 4rem }
  [data-place=table] .cards { min-height: 5.5rem }
}
