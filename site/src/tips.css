.tips {
  display: grid;
  grid-template-columns: repeat(auto-fit, minmax(10rem, 1fr));
  gap: 1rem 1.6rem;
  margin: auto 0 0;
  padding: 1rem 0 0.8rem;
  border-top: 1px solid #ffffff12;
  color: var(--faint);
  list-style: none;
}

li { margin: 0 }

h4 {
  display: flex;
  align-items: center;
  gap: 0.45rem;
  margin: 0 0 0.3rem;
  color: var(--brass);
  font: italic 1.1rem var(--font-heading);
}
