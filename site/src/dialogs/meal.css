fieldset { display: grid; gap: .75rem; margin: 0 }
fieldset:disabled { opacity: .5 }

.people { display: flex; flex-wrap: wrap; gap: .4rem }

.people label {
  display: flex;
  align-items: center;
  gap: .4rem;
  max-width: 100%;
  padding: .3rem .7rem;
  border: 1px solid var(--border);
  border-radius: 2rem;
  overflow-wrap: anywhere;
}

.people input { margin: 0 }
.people label:not(:has(:checked)) { color: var(--muted-foreground); text-decoration: line-through }
.people :global(.avatar) { width: 1.5rem; height: 1.5rem; font-size: .7rem }

.serving { font-size: .9rem }
.serving p { margin: 0 }
.missing { color: var(--warm); font-weight: 600 }
