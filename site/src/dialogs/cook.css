.soups { display: grid; grid-template-columns: repeat(4, minmax(0, 1fr)); gap: .4rem }

.soups button {
  display: grid;
  justify-items: center;
  align-content: start;
  gap: .2rem;
  height: auto;
  padding: .5rem .2rem;
  border: 2px solid transparent;
  border-radius: .8rem;
  font-size: .85rem;
  text-align: center;
  white-space: normal;
}

.soups button :global(svg) { width: 3.6rem; max-width: 100%; height: auto }
.soups [aria-pressed=true] { border-color: var(--primary); background: #c2410c14; font-weight: 600 }
