.containers {
  display: grid;
  grid-template-columns: repeat(auto-fill, minmax(5.8rem, 1fr));
  gap: .4rem;
  max-height: 14rem;
  margin: 0;
  padding: 0;
  overflow: auto;
  list-style: none;
}

li { display: grid; justify-items: center; margin: 0; padding: .4rem; border-radius: .7rem; background: #35a38326; font-size: .82rem }
li.frozen { background: #3d97dd2b }
li :global(svg) { max-width: 4.4rem }
