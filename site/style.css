@import "stet/look";

/* The color of palm oil. */
@palette { color: #c2410c; gray: warm }

:root {
  --radius: .65rem;
  --font-heading: "Iowan Old Style", Palatino, Georgia, "DejaVu Serif", serif;
  --warm: light-dark(#9a4a00, #f5b563);
  --alarm: light-dark(#b3261e, #ff9d94);
  --indigo: light-dark(#2b3480, #aeb6f5);
}

body { background: light-dark(#faf4e8, #171412) }

[data-soup=egusi] { --soup: #e9b43c; --oil: #d9590f; --leaf: #3f7a2c; --lid: #e39b12 }
[data-soup=okra] { --soup: #86a83f; --oil: #d98a1a; --leaf: #e4edb5; --lid: #4e9a3c }
[data-soup=stew] { --soup: #cf3a1c; --oil: #f0761c; --leaf: #f5a25d; --lid: #c92f2f }
[data-soup=efo_riro] { --soup: #35622b; --oil: #cc4a16; --leaf: #d9532b; --lid: #1d7a68 }
[data-soup=ogbono] { --soup: #a8682a; --oil: #d9701a; --leaf: #3f6a2a; --lid: #8a5530 }
[data-soup=ewedu] { --soup: #2f7d3b; --oil: #6fb04c; --leaf: #1b4f25; --lid: #2f7fbf }
[data-soup=banga] { --soup: #b9481a; --oil: #f08a1c; --leaf: #4c4a1f; --lid: #e0661c }
[data-soup=pepper] { --soup: #b08a4c; --oil: #d3ab62; --leaf: #c8321c; --lid: #8548a8 }

/* A dialog grows downward as its preview changes, so its buttons don't slide from under a finger. */
dialog:modal { max-height: 88dvh; margin-top: 6dvh; overflow: auto }
dialog form p { margin: 0 }

/* A card that holds one section of a screen. */
.paper {
  display: grid;
  grid-template-columns: minmax(0, 1fr);
  align-content: start;
  gap: .75rem;
  padding: 1.1rem 1.25rem;
  border: 1px solid var(--border);
  border-radius: 1rem;
  background: var(--card);
}

:where(.paper > *) { margin: 0 }
.paper h2 { font: bold 1.25rem var(--font-heading) }
