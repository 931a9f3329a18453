main {
  display: grid;
  grid-template-columns: minmax(0, 34rem) minmax(0, 24rem);
  gap: 2rem 5rem;
  place-content: center;
  align-items: center;
  min-height: 100dvh;
  padding: 2rem 1.25rem;
}

h1 { font-size: clamp(2.2rem, 5vw, 3.3rem); line-height: 1.05; color: var(--primary-text) }
.lead { font-size: 1.25rem }

.example {
  display: grid;
  gap: .6rem;
  margin-block: .5rem;
  padding-block: 1rem;
  border-inline-end: 1px solid var(--border);
  background: linear-gradient(to right, var(--border) 1px, transparent 1px) 0 0 / calc(100% / 6);
}

.example span {
  display: flex;
  align-items: center;
  justify-content: center;
  gap: .4rem;
  padding: .45rem 0;
  border-radius: 2rem;
  color: white;
  font-size: clamp(.7rem, 2.6vw, .95rem);
  white-space: nowrap;
}

.first { width: 37%; background: #3d6b35 }
.second { width: 32%; margin-inline-start: 38%; background: #96640c }
.third { width: 29%; margin-inline-start: 71%; background: #2b5a94 }

@media (width < 52rem) {
  main { grid-template-columns: minmax(0, 24rem) }
}
