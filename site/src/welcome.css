.welcome {
  display: grid;
  grid-template-columns: minmax(0, 6fr) minmax(0, 5fr);
  gap: 2.5rem 4.5rem;
  padding-block: clamp(0.5rem, 7vh, 5rem);
}

h1 { font-size: clamp(2.2rem, 4.6vw, 3.5rem); font-weight: 400; line-height: 1.08; }
h1 em { color: var(--primary-text); }
h2 { margin-block: 2.25rem 0.5rem; font: 1.35rem var(--font-heading); }
.lead { margin-block: 1.1rem 1.75rem; font-size: 1.1rem; color: var(--muted-foreground); }

form { max-width: none; }
textarea {
  height: 11rem;
  padding: 1rem;
  field-sizing: fixed;
  font-family: var(--mono);
  background: var(--sheet);
}

figure { margin: 0.5rem 0 0; border-radius: var(--radius); background: #26211e; color: #b9afa5; }
pre {
  margin: 0;
  padding: 1.4rem;
  border: 0;
  background: none;
  color: inherit;
  font: 0.85rem / 1.75 var(--mono);
  white-space: pre-wrap;
  word-break: break-all;
}
figure b { color: #ffd489; font-weight: inherit; }
pre s { color: #ff9d8f; outline: 1px solid; border-radius: 50%; }
figcaption {
  margin: 0;
  padding: 1rem 1.4rem;
  border-top: 1px solid #4a423c;
  color: #f6f0e7;
  font: 1.35rem var(--font-heading);
}

.sample {
  display: grid;
  justify-content: start;
  gap: 0.1rem;
  width: 100%;
  padding: 0.7rem 0.25rem;
  border-top: 1px solid var(--border);
  border-radius: 0;
  text-align: start;
}
.sample strong { color: var(--primary-text); }
.sample strong::after { content: " →"; }
.sample:hover { background: var(--sheet); }

@media (max-width: 52rem) {
  .welcome { grid-template-columns: minmax(0, 1fr); padding-top: 0; }
}
