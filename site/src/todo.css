ol, ul { margin: 0; padding: 0; list-style: none; }
.todo { display: grid; gap: 0.75rem; grid-template-columns: minmax(0, 1fr); }

.item {
  display: grid;
  grid-template-columns: 2.5rem minmax(0, 1fr);
  margin: 0;
  padding: 1.1rem 1.25rem;
  border: 1px solid var(--border);
  border-radius: var(--radius);
  background: var(--sheet);
  overflow-wrap: anywhere;
}
.rank {
  place-self: start;
  min-width: 1.6rem;
  border-radius: 1rem;
  background: var(--tone);
  color: var(--sheet);
  font-size: 0.85rem;
  font-weight: 700;
  line-height: 1.6rem;
  text-align: center;
  white-space: nowrap;
}
.body { display: grid; gap: 0.6rem; grid-template-columns: minmax(0, 1fr); }
.body > button { justify-self: start; }

header { display: flex; flex-wrap: wrap; align-items: baseline; justify-content: space-between; gap: 0 1rem; }
h3 { margin: 0; font: 600 1.3rem / 1.25 var(--font-heading); }
.urgency { color: var(--tone); font-size: 0.8rem; font-weight: 600; }
.advice { margin: 0; color: var(--muted-foreground); }

samp, .excerpt { padding: 0; border: 0; background: none; font: 0.85rem / 1.5 var(--mono); }
samp { color: var(--muted-foreground); }
.evidence { display: grid; gap: 0.2rem; padding: 0.7rem 0.9rem; border-radius: 4px; background: var(--paper); }
.excerpt { font-size: 0.95rem; white-space: pre-wrap; }
.caret { margin-inline: 1px; border-inline-start: 3px solid var(--tone); }

.aftermath { margin: 0; padding: 0; border: 0; }
.aftermath summary { padding-block: 0.25rem; }
.aftermath .places { justify-content: space-between; padding-block: 0.25rem; }

.repeats {
  display: flex;
  flex-wrap: wrap;
  gap: 0.35rem 1rem;
  margin: 0;
  padding-block: 0.6rem;
  border-top: 1px solid var(--border);
}
.about:has(.excess) { width: 100%; }
.repeats:last-child { padding-bottom: 0; }
.about, .places { display: flex; flex-wrap: wrap; align-items: center; gap: 0.35rem 0.5rem; }
.subject { font: 1.08rem var(--font-heading); }
.count { color: var(--tone); font-size: 0.85rem; font-weight: 600; }
.unfound { padding-inline: 0.4rem; border-radius: 4px; background: var(--highlight); font-size: 0.85rem; }
.excess { display: flex; align-items: center; gap: 0.5rem; margin-inline-start: auto; font-size: 0.85rem; }
.slug { height: 0.9rem; background: var(--foreground); }

.spot {
  display: inline-flex;
  align-items: center;
  gap: 0.35rem;
  width: auto;
  max-width: 100%;
  padding: 0.2rem 0.5rem;
  border: 1px solid var(--border);
  border-radius: 4px;
  font: 0.8rem / 1.4 var(--mono);
  text-align: start;
  white-space: normal;
}
.spot:hover { background: var(--highlight); }
.spot.uncertain { border: 1px dashed; color: var(--muted-foreground); }

@media (max-width: 36rem) {
  .item { grid-template-columns: 2.1rem minmax(0, 1fr); padding: 0.9rem 0.75rem; }
}
