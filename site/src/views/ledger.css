[data-share=stored] { --share: #3d97dd }
[data-share=eaten] { --share: #e39b12 }
[data-share=shared] { --share: #35a383 }
[data-share=discarded] { --share: #8d949e }

.totals { display: flex; flex-wrap: wrap; align-items: end; gap: .5rem 1rem }
.totals div { display: grid }
dt { border-bottom: 3px solid transparent; color: var(--muted-foreground); font-size: .85rem }
dd { margin: 0; font: bold 2rem / 1.2 var(--font-heading) }

/* The totals read as a sum: cooked = stored + eaten + shared + discarded. */
[data-share] dt { margin-left: 2.2rem; border-bottom: 3px solid var(--share) }
[data-share] dd::before { content: "+"; display: inline-block; width: 2.2rem; color: var(--muted-foreground); font-weight: normal }
[data-share=stored] dd::before { content: "=" }

.shares { display: flex; gap: 2px; min-width: 10rem; height: .7rem; overflow: hidden; border-radius: 1rem }
.shares div { background: var(--share) }
.shares:empty { display: none }

.paper :global(table) { --background: var(--card); --row-background: var(--card) }

.pot { display: flex; align-items: center; gap: .6rem; font-weight: 600 }
.bowl { flex: none; width: 2.2rem }

@media (max-width: 32rem) {
  .totals { gap: .3rem }
  dt { font-size: .7rem }
  dd { font-size: 1.15rem }
  [data-share] dt { margin-left: 1.1rem }
  [data-share] dd::before { width: 1.1rem }
}
