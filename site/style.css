@import "stet/look";

@palette { color: #2b59c3; gray: cool }

:root {
  --radius: 8px;
  --desk: light-dark(#f2f4f8, #0d1117);
  --paper: light-dark(#fff, #161b24);
  --bad: light-dark(#c81e45, #ff6b88);
  --doubtful: light-dark(#b86200, #f5b041);
  --good: light-dark(#0b7a62, #45d0ae);
  --mono: ui-monospace, "SF Mono", Menlo, Consolas, monospace;
}

body { background: var(--desk) }
h1, h2, h3, p, dl, dd, figure { margin: 0 }

.page {
  min-height: 100dvh;
  padding: 1rem max(1rem, (100% - 88rem) / 2) 1.5rem;
  border: 0;
  border-radius: 0;
}

.page.dropping::after {
  content: "Drop the matrix here";
  position: fixed;
  inset: 0.75rem;
  z-index: 10;
  display: grid;
  place-items: center;
  border: 2px dashed var(--primary);
  border-radius: 16px;
  background: color-mix(in srgb, var(--paper) 88%, transparent);
  font-size: 1.5rem;
  font-weight: 600;
  pointer-events: none;
}

.top {
  display: flex;
  flex-wrap: wrap;
  gap: 0.5rem 1rem;
  align-items: center;
  justify-content: space-between;

  h1 { display: flex; gap: 0.5rem; align-items: center; font-size: 1.3rem }
  h1 svg { color: var(--primary-text) }
}

.choices {
  display: flex;
  flex-wrap: wrap;
  gap: 0.25rem 1rem;
  justify-content: space-between;
  margin-block: 0.4rem 0.6rem;
}

.read-as {
  display: flex;
  gap: 0.5rem;
  align-items: center;
  color: var(--muted-foreground);
  font-weight: 400;
  white-space: nowrap;
}

.samples {
  display: flex;
  gap: 0.4rem;
  align-items: center;
  padding-block: 0.25rem;
  overflow-x: auto;
  white-space: nowrap;

  button { flex: none; border: 1px solid var(--border); border-radius: 999px; background: var(--paper) }
  [aria-pressed="true"] { border-color: var(--primary); color: var(--primary-text) }
}

/* Both wait a moment, so that a small file causes no flicker. */
main.working { opacity: 0.35; transition: opacity 0.2s 0.15s }

.progress {
  position: fixed;
  inset: 40% auto auto 50%;
  display: flex;
  gap: 0.6rem;
  align-items: center;
  padding: 0.75rem 1.25rem;
  border-radius: 999px;
  background: var(--paper);
  box-shadow: 0 6px 30px rgb(0 0 0 / 0.25);
  translate: -50%;
  transition: opacity 0.2s 0.15s;

  @starting-style { opacity: 0 }
}

.panel {
  min-width: 0;
  padding: 1rem 1.15rem;
  border: 1px solid var(--border);
  border-radius: 12px;
  background: var(--paper);

  h2 { font-size: 1.1rem; overflow-wrap: anywhere }
}

.refusal {
  max-width: 44rem;
  margin: 3rem auto;

  h2 { margin-bottom: 0.25rem; color: var(--bad) }
}

dialog.editor { --code-max-height: 55dvh; width: min(48rem, 100% - 2rem); max-width: none }

.excerpt { overflow: hidden; border: 1px solid var(--border); border-radius: var(--radius) }

.results {
  display: grid;
  grid-template: "verdict" "picture" "details" / minmax(0, 1fr);
  gap: 0.85rem;
  align-items: start;

  @media (width >= 60rem) {
    /* The plot is square, so its column is as wide as the window's height has room for. */
    grid-template:
      "picture verdict" auto
      "picture details" 1fr
      / clamp(30rem, 100dvh - 13.5rem, 56%) minmax(0, 1fr);

    .picture { position: sticky; top: 0.5rem }
  }
}

.picture { grid-area: picture }
.picture > header {
  display: flex;
  flex-wrap: wrap;
  gap: 0.5rem;
  align-items: center;
  justify-content: space-between;
  margin-bottom: 0.6rem;
}

.verdict { grid-area: verdict }

.details {
  display: grid;
  grid-area: details;
  grid-template-columns: minmax(0, 1fr);
  gap: 0.75rem;

  .stack { --gap: 0.5rem }
  th { background: var(--paper) }
  tr:not(:hover, :has([aria-current="true"])) { --row-background: var(--paper) }
  td { height: auto; padding-block: 0.4rem }
  .row-link { color: var(--primary-text); font-family: var(--mono); white-space: nowrap }
  .shape { display: block; color: var(--doubtful) }
}
