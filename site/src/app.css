.page { --gutter: max(1rem, 50vw - 44rem); display: flex; flex-direction: column; min-height: 100dvh }

/* Indigo with rings and dots, after adire cloth. */
.masthead {
  display: flex;
  flex-wrap: wrap;
  align-items: center;
  gap: .5rem .75rem;
  padding: .55rem var(--gutter) 1.3rem;
  background:
    radial-gradient(circle, #f5e9cf 0 1.3px, #0000 1.8px 3.6px, #f5e9cf99 4.1px 4.8px, #0000 5.3px) bottom / 16px 14px repeat-x,
    linear-gradient(#161a45 0 0) bottom / 100% 14px no-repeat,
    #232a68;
  color: #fff;
}

.logo { width: 3rem }
hgroup { display: block }
h1 { margin: 0; color: inherit; font-size: 1.4rem; line-height: 1.15 }
hgroup p { margin: 0; color: #cfd3f5; font-size: .82rem }

.screens { display: flex; gap: .2rem; margin: 0 auto 0 1.5rem; border: 0; background: none; box-shadow: none }
.screens :global([role=tab]) { height: 2.2rem; padding: 0 .9rem; border: 0; border-radius: 2rem; color: #cfd3f5; box-shadow: none }
.screens :global([role=tab][aria-selected=true]) { background: #ffffff26; color: #fff }

.steps { display: flex }
.masthead .ghost { color: #fff }
.masthead .ghost:hover { background: #fff2 }
.cut { background: #ffd36b; color: #231c05 }
.cut:hover { background: #ffe19a }

main { padding: .8rem var(--gutter) }
.screen { display: grid; grid-template-columns: minmax(0, 1fr); gap: .8rem; margin: 0; padding: 0 }
.stack { --gap: .8rem }
.household { display: grid; grid-template-columns: repeat(auto-fit, minmax(min(28rem, 100%), 1fr)); align-items: start; gap: .8rem }

footer {
  margin-top: auto;
  padding: .5rem var(--gutter) 1.5rem;
  color: var(--muted-foreground);
  font-size: .85rem;
  text-align: center;
}

@media (max-width: 56rem) {
  .masthead { column-gap: .5rem }
  hgroup { flex: 1 1 calc(100% - 10rem) }
  .screens { order: 1; flex: 1 0 100%; margin: 0 }
  .screens :global([role=tab]), .masthead > button { flex: 1 1 30% }
  .screens :global([role=tab]) { justify-content: center }
}

@media (max-width: 32rem) {
  .page { --gutter: .6rem }
  h1 { font-size: 1.2rem }
}
