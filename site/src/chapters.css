.chapters :global([role="tree"]) { max-height: calc(100dvh - 10rem); border: 0; background: none; }
.chapters :global([role="treeitem"]) { height: auto; }

.part { display: flex; flex: 1; align-items: center; gap: 0.25rem; min-width: 0; padding-block: 0.3rem; }
.label { display: grid; flex: 1; min-width: 0; line-height: 1.3; }
.label span { overflow: hidden; font: 0.85rem / 1.4 var(--mono); text-overflow: ellipsis; }
.label small { color: var(--muted-foreground); }

.tally {
  min-width: 1.3rem;
  padding-inline: 0.3rem;
  border-radius: 1rem;
  background: color-mix(in srgb, var(--tone) 14%, transparent);
  color: var(--tone);
  font-size: 0.75rem;
  font-weight: 700;
  line-height: 1.3rem;
  text-align: center;
}
.tally.tone-error { background: var(--tone); color: var(--sheet); }

.clear { display: flex; flex: none; align-items: center; gap: 0.15rem; color: var(--tone); font-size: 0.75rem; }

.legend {
  display: flex;
  flex-wrap: wrap;
  gap: 0.2rem 1rem;
  margin: 0.75rem 0 0;
  padding: 0.75rem 0 0;
  border-top: 1px solid var(--border);
  color: var(--muted-foreground);
  font-size: 0.8rem;
  list-style: none;
}
.legend li { margin: 0; }
.legend li::before { content: "● "; color: var(--tone); }

@media (min-width: 52rem) {
  .chapters { position: sticky; top: 1rem; order: -1; }
}
