details { margin: 0; padding: .55rem .9rem; border: 0; border-radius: 1rem; background: #e39b1222 }
summary { color: var(--warm); font-weight: 600 }

ol { display: grid; grid-template-columns: repeat(auto-fill, minmax(min(20rem, 100%), 1fr)); gap: .35rem; margin: .5rem 0; padding: 0; list-style: none }
li { display: flex; align-items: center; gap: .3rem; margin: 0; padding: .35rem .5rem .35rem .7rem; border-radius: .7rem; background: var(--card) }
p { flex: 1; margin: 0; font-size: .88rem; line-height: 1.3 }
small { display: block; color: var(--muted-foreground) }
button { flex: none }

footer { display: flex; flex-wrap: wrap; align-items: center; justify-content: end; gap: .3rem }
footer p { flex-basis: 14rem; color: var(--muted-foreground); font-size: .82rem }
