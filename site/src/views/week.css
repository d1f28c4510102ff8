header { display: flex; flex-wrap: wrap; align-items: center; gap: .25rem .75rem; margin-bottom: .2rem }
h2 { margin: 0; font: bold 1.15rem var(--font-heading) }

header button { margin-left: auto }
header p { margin: 0; color: var(--muted-foreground); font-size: .85rem }

ol {
  display: grid;
  grid-template-columns: repeat(7, minmax(0, 1fr));
  gap: .3rem .6rem;
  margin: 0;
  padding: 0;
  list-style: none;
}

.day { display: grid; grid-row: span 4; grid-template-rows: subgrid; margin: 0 }
h3 { margin: 0; padding-left: .2rem; font-size: .9rem }
h3 small { color: var(--muted-foreground); font-size: .8rem; font-weight: normal }
.today h3 { color: var(--primary-text) }

.meal {
  position: relative;
  justify-items: start;
  width: 100%;
  white-space: normal;
  display: grid;
  grid-template: "bowl sitting" auto "bowl title" auto "from from" 1fr "choice choice" auto "diners diners" auto / 2.9rem minmax(0, 1fr);
  gap: 0 .5rem;
  padding: .5rem .6rem;
  border: 1px solid var(--border);
  border-radius: .8rem;
  background: color-mix(in oklab, var(--lid, var(--card)) 7%, var(--card));
  line-height: 1.25;
  text-align: left;
}

.meal:hover { border-color: var(--muted-foreground) }
.meal.short { border: 1px dashed var(--warm) }
.meal.quiet, .meal.short:not([data-soup]) { background: none }
.meal:not([data-soup]) strong { color: var(--muted-foreground); font-weight: normal }
.meal:not([data-soup]) .bowl { opacity: .55 }

.meal.changed { border: 1px solid var(--indigo); box-shadow: 0 0 0 1px var(--indigo) }

.was {
  position: absolute;
  top: -.5rem;
  right: .5rem;
  max-width: 85%;
  padding: .05rem .45rem;
  overflow: hidden;
  border-radius: 1rem;
  background: #2b3480;
  color: #fff;
  font-size: .68rem;
  text-overflow: ellipsis;
  white-space: nowrap;
}

.bowl { grid-area: bowl; align-self: start; width: 100%; margin-top: .15rem }
.sitting { grid-area: sitting; color: var(--muted-foreground); font-size: .72rem }
strong { grid-area: title; font-size: .92rem }

.from { display: flex; flex-wrap: wrap; grid-area: from; align-self: start; column-gap: .6rem; margin: .25rem 0; font-size: .78rem }
.missing { color: var(--warm); font-weight: 600 }

.choice { display: flex; grid-area: choice; align-items: center; gap: .2rem; margin-bottom: .25rem; color: var(--indigo); font-size: .75rem; font-weight: 600 }
.choice :global(svg) { flex: none; width: .8rem; height: .8rem }

.diners { display: flex; flex-wrap: wrap; grid-area: diners; align-items: center; gap: 2px }
.diners :global(.avatar) { width: 1.2rem; height: 1.2rem; font-size: .62rem }
.guests { padding: .1rem .4rem; border-radius: 1rem; background: #2b3480; color: #fff; font-size: .7rem }

.jobs { display: flex; flex-wrap: wrap; align-items: start; gap: .25rem; margin: 0; font-size: .78rem; font-weight: 600 }
.jobs span { display: flex; align-items: center; gap: .25rem; padding: .1rem .5rem; border-radius: .7rem }
.jobs :global(svg) { flex: none; width: .85rem; height: .85rem }
.thaw { background: #8b7be02e; color: var(--indigo) }
.cook { background: var(--primary); color: var(--primary-foreground) }

/* On a narrow screen the days run down the page, with their two meals side by side. */
@media (max-width: 64rem) {
  ol { grid-template-columns: repeat(auto-fill, minmax(min(19rem, 100%), 1fr)); gap: .6rem 1rem }
  .day { grid-row: auto; grid-template: auto 1fr auto / repeat(2, minmax(0, 1fr)); gap: .3rem .4rem }
  h3, .jobs { grid-column: 1 / -1 }
}
