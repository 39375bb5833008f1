@import "stet/look";

@palette { color: #b4531a; gray: cool }

/* The drawings are on a dark board in both themes, so their colors don't change. */
:root {
  --board: #14202e;
  --board-ink: #eef3f8;
  --board-muted: #a3b4c7;
  --copper: #e59a5c;
  --sleeve: #5d6f84;
  --tape: #b9c7d6;
  --spare: #6ff0c3;
  --estimate: #8cc8ff;
}

html, body { background: var(--muted) }

.page {
  display: grid;
  grid-template-columns: minmax(0, 1fr);
  gap: 1rem;
  max-width: 82rem;
  margin: 0 auto;
  padding: 1rem clamp(0.6rem, 2vw, 1.5rem) 3rem;
}

.masthead { display: flex; flex-wrap: wrap; align-items: center; gap: 0.5rem 0.75rem }
.masthead hgroup { flex: 1 1 15rem }
.masthead h1 { font-size: 1.4rem }
.masthead p { margin: 0 }

.board {
  border-radius: var(--radius);
  background: var(--board);
  color: var(--board-ink);
}
