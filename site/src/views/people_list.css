form {
  display: grid;
  grid-template-columns: minmax(0, 12rem) auto auto;
  gap: 0.4rem;
  overflow-wrap: normal;
}

ul {
  display: grid;
  grid-template-columns: repeat(auto-fill, minmax(min(36rem, 100%), 1fr));
  gap: 0.5rem 2rem;
  margin: 0;
  padding: 0;
  list-style: none;
  outline: none;
}

li {
  display: grid;
  grid-template-columns: minmax(0, 1fr) auto auto auto;
  align-items: center;
  gap: 0.4rem;
  margin: 0;
}

input, select { min-width: 0; width: 100%; }
.particulars { display: flex; flex-wrap: wrap; align-items: center; gap: 0.2rem 0.4rem; }
.particulars select { width: auto; }
small { min-width: 4.6rem; color: var(--muted-foreground); font-size: 0.8rem; text-align: right; }

/* On a phone, the role and the head start would leave no room for the name. */
@media screen and (max-width: 44rem) {
  ul { row-gap: 1rem; }
  li { grid-template-columns: minmax(0, 1fr) auto auto; }
  .particulars { grid-area: 2 / 1 / auto / -1; }
  small { min-width: 0; }
}
