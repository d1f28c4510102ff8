.effects {
  display: grid;
  gap: .15rem;
  margin: 0;
  padding: .6rem .8rem;
  border-left: 3px solid var(--indigo);
  border-radius: .4rem;
  background: #5560c018;
  font-size: .9rem;
  list-style: none;
}

li { margin: 0 }
