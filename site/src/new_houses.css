.new-houses {
  display: grid;
  gap: 0.6rem;
}

h3 {
  margin: 0;
}

.sizes {
  display: grid;
  grid-template-columns: repeat(auto-fit, minmax(14.5rem, 1fr));
  gap: 0.6rem;
}

.size {
  display: grid;
  grid-template-columns: 5.5rem minmax(0, 1fr);
  gap: 0.4rem;
  align-content: start;
  padding: 0.6rem;
  border-radius: var(--radius);
  background: var(--glass);
}

form {
  display: flex;
  gap: 0.3rem;
}

input {
  flex: 1;
  min-width: 0;
  padding-inline: 0.5rem;
  background: rgb(0 0 0 / 0.25);
}

form button {
  padding-inline: 0.6rem;
  background: var(--glass);
}

small {
  grid-column: 1 / -1;
  color: var(--mist);
}

small[role="alert"] {
  color: #ffc1b8;
}

/* However many there are, the fourteen stay within reach. */
.half-played {
  display: flex;
  flex-wrap: wrap;
  gap: 0.4rem;
  align-items: center;
  max-height: 8.5rem;
  padding: 0.25rem;
  overflow-y: auto;
}

.half-played button {
  background: var(--glass);
}

.half-played button[aria-current="true"] {
  border-color: var(--gold);
}
