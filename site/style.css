@import "stet/look";

@palette { color: #b4531a; gray: cool }

/* On a screen the drawings are on a dark board in both themes. Paper has its own colors, below. */
:root {
  --board: #14202e;
  --board-ink: #eef3f8;
  --board-muted: #a3b4c7;
  --copper: #e59a5c;
  --sleeve: #5d6f84;
  --tape: #b9c7d6;
  --spare: #6ff0c3;
  --estimate: #8cc8ff;
}

html, body { background: var(--muted) }

.page {
  display: grid;
  grid-template-columns: minmax(0, 1fr);
  gap: 1rem;
  max-width: 82rem;
  margin: 0 auto;
  padding: 1rem clamp(0.6rem, 2vw, 1.5rem) 3rem;
}

.masthead { display: flex; flex-wrap: wrap; align-items: center; gap: 0.5rem 0.75rem }
.masthead hgroup { flex: 1 1 15rem }
.masthead h1 { font-size: 1.4rem }
.masthead p { margin: 0 }
.toolbar { --gap: 0.1rem }

.board {
  border-radius: var(--radius);
  background: var(--board);
  color: var(--board-ink);
}

.blank { padding: 4rem 1rem; color: var(--board-muted); text-align: center }

.workbench { display: grid; grid-template-columns: 29rem minmax(0, 1fr); gap: 1rem }

.card { display: flex; flex-direction: column; gap: 0.75rem; min-width: 0; padding: 1rem }
.card > header { display: flex; flex-wrap: wrap; align-items: center; gap: 0.5rem }
.card h2 { margin: 0 auto 0 0; font-size: 1rem }
.wires > label:last-child { margin-top: auto }

/* A field can't wrap, so on paper a branch's name is plain text. */
.printed-end, .printed-choice { display: none; white-space: normal; overflow-wrap: anywhere }
.printed-name { display: none; margin: -0.5rem 0 0; font-weight: 600; overflow-wrap: anywhere }

.input > span { white-space: nowrap }

.answers { display: grid; grid-template-columns: repeat(auto-fit, minmax(14rem, 1fr)); gap: 1rem }
.answers .card > :first-child { height: 1.5rem; margin-bottom: 0 }
.answer strong { font-size: 1.9rem; line-height: 1.15; overflow-wrap: anywhere }
.answer p { margin: 0.2rem 0 0; color: var(--muted-foreground); overflow-wrap: anywhere }

.settings {
  display: grid;
  grid-template-columns: repeat(auto-fit, minmax(8.5rem, 1fr));
  align-items: end;
  gap: 0.75rem;
  margin-top: auto;
}

.settings > small { grid-column: 1 / -1 }

.taping { display: grid; grid-template-columns: repeat(3, minmax(0, 1fr)); gap: 1rem }
.taping .board { display: grid; grid-column: span 2; align-items: center }

/* The bar is the fill, and the mark across it is the limit. */
.gauge { position: relative; height: 0.5rem; border-radius: 1rem; background: var(--border) }
.gauge span { display: block; height: 100%; border-radius: inherit; background: var(--primary) }
.gauge i { position: absolute; inset-block: -0.25rem; border-left: 2px solid var(--foreground) }

.size-lists {
  display: grid;
  grid-template-columns: repeat(auto-fit, minmax(min(37rem, 100%), 1fr));
  gap: 1rem;
}

.toast { overflow-wrap: anywhere }
dialog textarea { min-height: 9rem; tab-size: 14 }
.badge.picked { margin: 0; border: 1px solid; overflow-wrap: normal; vertical-align: baseline }
.badge.primary { background: var(--primary); color: var(--primary-foreground) }

/* These are tables that are only read. */
.figures :is(td, th) { padding: 0.35rem 0.5rem }
.figures td.wrap { min-width: 4.5rem; overflow-wrap: anywhere }
#overview .figures { max-height: 19rem }
.figures table { min-width: 0 }
:is(#order, #spares) .alert { margin: 0; overflow-wrap: anywhere }
.figures .numeric + :not(.numeric) { padding-left: 1.25rem }
#overview td button { font-weight: 600; text-align: start }
#overview .joined::before { content: "└ " / ""; color: var(--muted-foreground) }

/* These are tables whose cells are fields. */
.entries { max-height: 26rem }
.entries :is(td, th) { padding: 0.25rem 0.4rem }
.entries input { width: 100%; min-width: 3.6rem; text-align: inherit }
.entries select { width: 100%; min-width: 0; text-overflow: ellipsis }
.wires :is(.entries, .figures) { max-height: 19rem }
.wires table { min-width: 0 }
.wires .entries th:nth-child(1) { width: 8rem }
.wires .entries th:nth-child(2) { width: 5.25rem }
#passing th.numeric { width: 4.6rem }
#passing :is(td, th) { padding-inline: 0.25rem }
#passing tr > :nth-child(3) { padding-left: 0.75rem }
.none-here { margin: 0 }
.wires h3 { margin: 0; font-size: 0.9rem }
.figures .swatched { justify-content: space-between; gap: 0 }

.swatched { display: flex; align-items: center; gap: 0.5rem }

.swatched i {
  flex: none;
  width: 1.4rem;
  height: 1.4rem;
  border: 0.38rem solid;
  border-radius: 50%;
  outline: 1px solid var(--border);
  background: #a8622c;
}

@media screen and (max-width: 63rem) {
  .workbench { grid-template-columns: minmax(0, 1fr) }
  .wires { order: 1 }
}

@media screen and (max-width: 56rem) {
  .taping { grid-template-columns: minmax(0, 1fr) }
  .taping .board { grid-column: auto }
}

/* At this width data_table makes each row a card. A part's number and its remove button share the
   first line, and its verdict and its labeled figures share the second. */
@media screen and (max-width: 48rem) {
  .size-lists .entries { max-height: 72rem }
  .size-lists tr { gap: 0 0.5rem; padding: 0.6rem 0 }
  .size-lists .entries td { align-self: end; margin: 0; padding: 0.2rem 0 }
  .size-lists td::before { float: none; width: auto; margin: 0 }
  .size-lists td:not(.numeric)::before { display: none }
  .size-lists td.numeric { flex: 1 1 5.5rem }
  .size-lists td:has(.badge) { flex: 0 0 8.25rem }
  .size-lists .entries td.table-actions { align-self: center }
  .entries td :is(input, select, button) { font-size: 1rem; margin: 0 }
  .size-lists .badge { margin: 0 0 0.6rem }

  :is(.wires, #overview) tr::before { display: none }

  /* A row of wires has its figures on one line, and where it goes on the next. */
  .wires .entries { max-height: 48rem }
  .wires .entries tbody tr { display: grid; grid-template-columns: 4fr 3fr auto; gap: 0 0.5rem; padding: 0.5rem 0 }
  .wires .entries td { order: 0; align-self: end; margin: 0; padding: 0.2rem 0 }
  .wires .entries td::before { flex: none; float: none; width: auto; margin: 0 }
  .wires .entries td:first-child::before { content: attr(data-label) / ""; display: block; color: var(--muted-foreground); font-size: 0.75rem; font-weight: 400 }
  .wires .entries td:has(select) { display: flex; grid-area: 2 / 1 / auto / -1; align-items: center; gap: 0.5rem }

  /* A branch has its name on one line, and its labeled figures under that. */
  #overview .figures { max-height: 44rem }
  #overview tbody tr { display: grid; grid-template-columns: repeat(auto-fit, minmax(4.6rem, 1fr)); gap: 0.2rem 0.3rem; padding: 0.6rem 0.3rem }
  #overview td:nth-child(n) { margin: 0; padding: 0; text-align: start }
  #overview td:first-child { grid-column: 1 / -1 }
  #overview td:nth-child(2) { grid-column: span 2 }
  #overview td::before { display: block; float: none; width: auto; margin: 0 }
}

/* A phone's toolbar has only the icons. Their words are still there for screen readers. */
@media screen and (max-width: 40rem) {
  .toolbar span { position: absolute; width: 1px; overflow: hidden; clip-path: inset(50%) }
  .toolbar > * { padding-inline: 0.6rem }
}

/* A branch prints on one sheet, with its drawings and its answers. */
@media print {
  :root {
    color-scheme: light;
    --board: #fff;
    --board-ink: #14202e;
    --board-muted: #3f4e60;
    --copper: #9a4510;
    --sleeve: #c3ccd7;
    --tape: #8d9bab;
    --spare: #0a7350;
    --estimate: #1a5fa8;
  }

  .board { border: 1px solid #dde1e6 }
  .swatched i { outline-color: var(--board-ink) }
  html, body { background: none; font-size: 11px }
  .page { padding: 0; print-color-adjust: exact }
  .toolbar, .size-lists, .page button, .answers header label, .name-field { display: none }
  .printed-name { display: block }
  .wires select, #sleeve select, .leaves-from, .wires .entries tr > :nth-child(4) { display: none }
  .printed-end, .printed-choice { display: block }
  .workbench { grid-template-columns: 30rem minmax(0, 1fr) }
  .wires :is(.entries, .figures), #overview .figures { max-height: none }
  .drawing { align-self: start }
  .zoomable-picture { scale: none !important; translate: none !important; transition: none !important }
  .entries input { min-width: 5.5rem }
  .wires .entries th:nth-child(-n + 2) { width: 8.5rem }
  #passing th.numeric { width: 6rem }
  .answers { grid-template-columns: minmax(0, 2fr) minmax(0, 2fr) minmax(0, 3fr) }
  .taping { grid-template-columns: minmax(0, 4fr) repeat(2, minmax(0, 3fr)) }
  .answers .settings { grid-template-columns: 1fr }
  .answers, .taping { break-inside: avoid }

  /* The overview and the parts come first, and the selected branch starts a sheet of its own. */
  .masthead, #overview, #order { order: -1 }
  #overview td button { display: inline-block }
  .page:not(.lone) .workbench { break-before: page }

  /* A lone branch is the whole harness, so those would only repeat it. */
  .lone :is(#overview, #order), .lone .wires .entries tr > :nth-child(3) { display: none }
  .lone .workbench { grid-template-columns: 18rem minmax(0, 1fr) }
  .lone .wires .entries th:nth-child(n) { width: auto }
}
