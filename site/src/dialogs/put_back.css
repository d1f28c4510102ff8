.servings { margin: 0; padding: 0; list-style: none }
li { display: flex; align-items: center; gap: .5rem; margin: 0; padding: .4rem 0 }
li + li { border-top: 1px solid var(--border) }
li p { flex: 1; margin: 0; font-size: .9rem; line-height: 1.3 }
li button { flex: none }
small { display: block; color: var(--muted-foreground) }
