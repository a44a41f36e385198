.help {
  display: grid;
  grid-template-columns: repeat(auto-fit, minmax(15rem, 1fr));
  gap: 2rem;
}

section {
  display: grid;
  gap: 0.6rem;
  align-content: start;
}

p,
h3,
ol {
  margin: 0;
}

li + li {
  margin-top: 0.3rem;
}

.matches {
  font: 0.95rem / 1.8 var(--font-heading);
  word-spacing: 0.6rem;
}
