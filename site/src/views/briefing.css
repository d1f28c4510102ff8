.briefing { display: grid; grid-template-columns: 1fr 1.2fr 1.1fr; gap: .6rem }

section {
  display: flex;
  align-items: center;
  gap: .8rem;
  padding: .7rem .9rem;
  border: 1px solid var(--border);
  border-radius: 1rem;
  background: var(--card);
}

section > div { flex: 1; min-width: 0 }
button { flex: none }

.picture { display: grid; flex: none; place-items: center; width: 4rem }
.night, .fire { width: 2.9rem; height: 2.9rem; border-radius: 50% }
.night { background: #232a68; color: #fbe7a8 }
.fire { background: #c2410c; color: #fff }
.night :global(svg), .fire :global(svg) { width: 1.5rem; height: 1.5rem }

h2 { margin: 0; color: var(--muted-foreground); font-size: .72rem; letter-spacing: .06em; text-transform: uppercase }
p { margin: 0; line-height: 1.3 }
.answer { font: bold 1.1rem / 1.35 var(--font-heading) }
.badge { font-family: var(--font-sans); vertical-align: middle }
.detail { color: var(--muted-foreground); font-size: .82rem }

.thaw { display: flex; align-items: center; justify-content: space-between; gap: .5rem }
.thaw + .thaw { margin-top: .15rem }
.thaw:only-of-type .detail { display: block }
.thaw:not(:only-of-type) .answer { font-size: .9rem }

@media (max-width: 64rem) {
  .briefing { grid-template-columns: minmax(0, 1fr) }
  .picture { width: 2.9rem }
}
