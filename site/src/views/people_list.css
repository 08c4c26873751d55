form {
  display: grid;
  grid-template-columns: minmax(0, 12rem) auto auto;
  gap: 0.4rem;
  overflow-wrap: normal;
}

ul {
  display: grid;
  grid-template-columns: repeat(auto-fill, minmax(min(24rem, 100%), 1fr));
  gap: 0.5rem 2rem;
  margin: 0;
  padding: 0;
  list-style: none;
  outline: none;
}

li {
  display: grid;
  grid-template-columns: minmax(0, 1fr) auto 4.6rem auto auto;
  align-items: center;
  gap: 0.4rem;
  margin: 0;
}

input, select { min-width: 0; width: 100%; }
small { color: var(--muted-foreground); font-size: 0.8rem; text-align: right; }

/* On a phone, the role and the buttons would leave no room for the name. */
@media screen and (max-width: 30rem) {
  ul { row-gap: 1rem; }
  li { grid-template-columns: minmax(0, 1fr) 4.6rem auto auto; }
  li > input { grid-column: 1 / -1; }
}
