figure { margin: 0 0 2rem; }
figcaption { margin-top: 0.5rem; color: var(--muted-foreground); font-size: 0.8rem; }

/* Everything shares the one column, and is placed along it by its margin. */
.track { display: grid; grid-template-columns: minmax(0, 1fr); gap: 3px; }
.pins { align-items: end; }

.file-bar {
  grid-column: 1;
  overflow: hidden;
  border-radius: 0.5rem / 50%;
  background: color-mix(in srgb, var(--foreground) 7%, transparent);
  box-shadow: inset 2px 0 var(--muted-foreground), inset -2px 0 var(--muted-foreground);
  font: 0.75rem / 1.5rem var(--mono);
  text-align: center;
  text-overflow: ellipsis;
  white-space: nowrap;
}
.chosen { background: var(--highlight); }

.pin {
  position: relative;
  grid-area: 1 / 1;
  min-width: 0;
  height: 1.6rem;
  min-height: 0;
  padding: 0;
  border: 0;
}
.pin.tone-error { height: 2.6rem; }
.pin.hollow { height: 2rem; }
.pin.tone-cosmetic { height: 1.1rem; }
.pin::before, .pin::after { content: ""; position: absolute; top: 0; left: 50%; translate: -50%; }
.pin::before { width: 1px; height: 100%; background: var(--tone); }
.pin::after {
  box-sizing: border-box;
  width: clamp(7px, 1vw, 12px);
  aspect-ratio: 1;
  border: 1.5px solid var(--tone);
  border-radius: 50%;
  background: var(--tone);
}
.pin.hollow::after { background: var(--paper); }
.pin:hover::after { scale: 1.35; }
