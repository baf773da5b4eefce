.summary { margin-bottom: 1.75rem; }
.facts { color: var(--muted-foreground); font-size: 0.85rem; overflow-wrap: anywhere; }
.facts:has(+ .facts) { margin-bottom: 0; }
h1 {
  margin-block: 0.3rem 0.5rem;
  color: var(--tone);
  font-size: clamp(1.8rem, 4vw, 2.75rem);
  font-weight: 400;
  line-height: 1.1;
  outline: none;
}
.start { margin-bottom: 0.5rem; font: 1.4rem / 1.5 var(--font-heading); overflow-wrap: anywhere; }
.start strong {
  display: inline-block;
  padding: 0.15em 0.35em;
  background: var(--highlight);
  font: 600 0.8em var(--mono);
}
.explanation { max-width: 46rem; color: var(--muted-foreground); }
.doubts {
  width: fit-content;
  margin-top: 0.75rem;
  padding: 0.35rem 0.7rem;
  border: 1px dashed;
  border-radius: 4px;
}
