.notice { display: flex; flex-wrap: wrap; align-items: center; gap: .4rem .7rem; padding: .55rem .9rem; border-radius: .8rem; font-size: .9rem }
.notice > :global(svg) { flex: none; width: 1.2rem; height: 1.2rem }
p { flex: 1 1 14rem; margin: 0 }

.dark { background: #14162b; color: #f3efe4 }
.dark > :global(svg), .dark strong { color: #ffd36b }

.past { background: #d9302520 }
.past > :global(svg), .past strong { color: var(--alarm) }
.past button { background: var(--card) }

.sample { padding-block: .3rem; background: #5560c01c }
.sample strong { color: var(--indigo) }
.sample button:not(.ghost) { background: var(--card) }

@media (max-width: 32rem) {
  .notice { justify-content: end; padding-block: .55rem }
  .sample p { flex-basis: 100% }
}
