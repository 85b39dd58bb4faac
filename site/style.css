@import "stet/look";

@palette { color: #3f7d3c; gray: warm }

:root {
  --font-heading: "Iowan Old Style", "Palatino Linotype", Palatino, Georgia, serif;
  --radius: 10px;
}

html, body { background: light-dark(#f7f1e1, #1d211a); }

/* The garden is as large as it can be while its tools still fit in the window. --picture-shape is
   its width over its height, which app.stet sets from picture/stage.stet. */
main {
  --garden-width: max(34rem, calc((100dvh - 12.5rem) * var(--picture-shape)));
  --tools-width: 0rem;
  display: grid;
  grid-template-columns: minmax(0, max(var(--garden-width), var(--tools-width))) 21rem;
  justify-content: center;
  align-items: start;
  gap: 0.6rem 1.25rem;
  padding: 0.6rem 1rem;
}

/* In a short window, a row of all thirteen tools is wider than the garden. */
main.own-garden { --tools-width: 50.5rem; }

main > header {
  grid-column: 1 / -1;
  display: flex;
  flex-wrap: wrap;
  align-items: center;
  gap: 0.25rem;
}

h1 { margin: 0 auto 0 0; font-size: 1.7rem; }

.loss { grid-column: 1 / -1; display: flex; align-items: center; gap: 1rem; }
.loss p { flex: 1; margin: 0; }

#garden {
  display: block;
  width: min(100%, var(--garden-width));
  /* It's never taller than the window, even with a phone's bars showing. */
  max-width: calc((100svh - 0.5rem) * var(--picture-shape));
  margin-inline: auto;
  /* A browser scrolls by whole pixels, so without this an edge could be left just outside. */
  scroll-margin-block: 0.25rem;
  aspect-ratio: var(--picture-shape);
  border-radius: 14px;
  box-shadow: 0 3px 14px rgb(50 60 20 / 0.25);
}

.caption { min-height: 1.5em; margin: 0.35rem 0 0.6rem; text-align: center; }
.caption.danger { font-weight: 600; }

aside { display: grid; gap: 0.6rem; }
aside .card { --gap: 0.55rem; padding: 0.85rem 1rem; }
aside h2 { font-family: var(--font-heading); font-size: 1.25rem; }
aside p, aside ol, aside ul { margin: 0; }

.facts { display: flex; flex-wrap: wrap; gap: 0.25rem; padding: 0; }
.facts li { margin: 0; }
.next-step { --gap: 0.5rem; outline: none; }
.next-step button { width: 100%; min-height: 2.7rem; font-size: 1.05rem; }

.hints { display: flex; align-items: start; gap: 0.5rem; }
.hints li { margin: 0; }
.tally { display: flex; align-items: center; gap: 0.3rem; font-weight: 600; }

.verdict {
  padding: 0.6rem 0.75rem;
  border-radius: var(--radius);
  background: light-dark(#fbe6d4, #4a3322);
  font-weight: 600;
}

.verdict p + p { margin-top: 0.3rem; font-weight: 400; }
.verdict.good { background: light-dark(#e4f1cd, #34452a); }

.actions { display: flex; flex-wrap: wrap; }
dialog h2 { font-family: var(--font-heading); font-size: 1.35rem; }
dialog.help { width: min(38rem, 94vw); max-width: none; }

@media (max-width: 52rem) {
  main { grid-template-columns: minmax(0, 1fr); padding-inline: 0.375rem; }
  #garden { width: 100%; }
  h1 { padding-left: 0.4rem; font-size: 1.4rem; }
  .actions button { padding-inline: 0.45rem; }

  /* Two lines are kept for the caption, so that the tools don't move under a finger. */
  .caption { min-height: 3em; margin-bottom: 0.4rem; }
}
