.reader {
  display: flex;
  flex-direction: column;
  gap: 0.75rem;
  width: min(66rem, 100vw);
  max-width: none;
  padding: 1rem;
  overflow: hidden;
  background: var(--sheet);
}
.bar { display: flex; align-items: center; justify-content: space-between; gap: 1rem; }
.bar :global([role="tablist"]) { flex-wrap: wrap; row-gap: 0; }
.panel {
  --code-max-height: 100%;
  display: flex;
  flex: 1;
  flex-direction: column;
  gap: 0.75rem;
  min-height: 0;
  margin: 0;
  padding: 0;
  overflow: auto;
}
.hint { margin: 0; color: var(--muted-foreground); font-size: 0.9rem; }
mark { padding: 0; background: var(--highlight); color: var(--foreground); }

#unwrapped { flex: 1; min-height: 0; overflow: auto; font: 0.85rem / 21px var(--mono); }
.line {
  display: grid;
  grid-template-columns: 10rem 3rem minmax(0, 1fr);
  gap: 0.75rem;
  padding-inline: 0.5rem;
  color: var(--muted-foreground);
}
.file { overflow: hidden; text-overflow: ellipsis; white-space: nowrap; }
.line-number { text-align: end; }
.text { white-space: pre-wrap; overflow-wrap: anywhere; }
.speaks { color: var(--foreground); }
.new-file { box-shadow: inset 0 1px var(--border); }
.new-file .file { color: var(--primary-text); font-weight: 700; }
.marked { background: color-mix(in srgb, var(--primary) 11%, transparent); }

@media (max-width: 40rem) {
  .line { grid-template-columns: 5.5rem minmax(0, 1fr); font-size: 0.72rem; }
  .line-number { display: none; }
}
