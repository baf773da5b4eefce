@import "stet/look";

/* A proofreader's red ink on paper. Each view's own rules are in the .css file beside it. */
@palette { color: #a82a1e; gray: warm }

:root {
  --radius: 6px;
  --font-size: 15px;
  --font-heading: "Iowan Old Style", Charter, "Palatino Linotype", Georgia, "Liberation Serif", serif;
  --mono: ui-monospace, Menlo, Consolas, "Liberation Mono", monospace;
  --paper: light-dark(#f8f4ec, #191614);
  --sheet: light-dark(#fffdf9, #231f1c);
  --highlight: light-dark(#ffe6a3, #54411a);
}

body { background: var(--paper); }

.tone-error { --tone: light-dark(#a82a1e, #ff9282); }
.tone-missing { --tone: light-dark(#945a00, #efb554); }
.tone-warning, .tone-rerun { --tone: light-dark(#22609a, #8cbdf0); }
.tone-cosmetic { --tone: light-dark(#6d665e, #aaa298); }
.tone-good { --tone: light-dark(#266b3f, #86d19f); }

/* The whole window takes a dropped file, so the page is centered by its padding. */
.page {
  display: block;
  min-height: 100dvh;
  padding: 0 max(1rem, 3vw, 50% - 36rem) 4rem;
  border: 0;
}
.page.dropping { outline: 3px dashed var(--primary); outline-offset: -0.6rem; }

/* She may paste from far down the list, and still has to see a refusal. */
main > .alert { position: sticky; top: 0.5rem; z-index: 1; margin-bottom: 1rem; }

.masthead {
  display: flex;
  flex-wrap: wrap;
  align-items: center;
  gap: 0.25rem;
  min-height: 4rem;
  margin-bottom: 1.75rem;
  padding-block: 0.5rem;
  border-bottom: 1px solid var(--foreground);
}
.masthead .name { margin-inline-end: auto; font: 1.3rem var(--font-heading); }
.masthead .name span { color: var(--primary-text); font-weight: 700; }

.workspace { display: grid; grid-template-columns: minmax(0, 1fr); align-items: start; gap: 2rem; }
.workspace h2 { margin: 0 0 0.6rem; font: 1.3rem var(--font-heading); overflow-wrap: anywhere; }
#list-heading { display: flex; flex-wrap: wrap; align-items: baseline; justify-content: space-between; }

@media (min-width: 52rem) {
  .workspace { grid-template-columns: 18rem minmax(0, 1fr); }
}

@media (max-width: 44rem) {
  .masthead { justify-content: space-between; }
  .masthead .name { width: 100%; }
  .masthead button { padding-inline: 0.25rem; }
}
