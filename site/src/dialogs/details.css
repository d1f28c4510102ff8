.details { display: grid; gap: .9rem }
.details > * { margin: 0 }
p { margin: 0; font-size: .9rem }
h3 { margin: 0 0 .3rem; font-size: .95rem }
.row { gap: .4rem }
section .row { margin-top: .4rem }

.summary { display: grid; grid-template-columns: 6rem 1fr; align-items: center; gap: 1rem }
.summary strong { font-size: 1.1rem }
.spare { color: var(--warm) }

.clocks { display: grid; gap: .5rem; margin: 0; padding: 0; font-size: .85rem; list-style: none }
.clocks li { display: flex; flex-wrap: wrap; justify-content: space-between; gap: .1rem .5rem; margin: 0 }
.reading { color: var(--muted-foreground) }
.bar { width: 100%; height: .4rem; overflow: hidden; border-radius: 1rem; background: #8883 }
.bar div { height: 100%; background: #8d949e }
.running .bar div { background: var(--indigo) }
.over .bar div { background: var(--alarm) }
.over .reading { color: var(--alarm); font-weight: 600 }

.journey { margin: .5rem 0 0 .3rem; padding-left: .8rem; border-left: 2px solid var(--border); font-size: .85rem; list-style: none }
.journey li { margin: 0 }
