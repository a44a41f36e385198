.street {
  display: grid;
  grid-template-columns: repeat(auto-fill, minmax(8.25rem, 1fr));
  gap: 0.6rem;
}

button {
  display: grid;
  gap: 0.2rem;
  align-content: start;
  justify-content: stretch;
  padding: 0.6rem 0.4rem;
  border: 2px solid transparent;
  border-radius: var(--radius);
  background: var(--glass);
  text-align: center;
  white-space: normal;
}

button:hover {
  background: rgb(255 255 255 / 0.16);
}

button[aria-current="true"] {
  border-color: var(--gold);
}

svg {
  width: 100%;
  height: 5.5rem;
}

small {
  color: var(--mist);
}

.is-solved small {
  color: var(--gold);
}

.mark {
  justify-self: center;
  padding: 0 0.5rem;
  border-radius: 1rem;
  background: var(--cream);
  color: #3b2b4a;
  font-size: 0.75rem;
}
