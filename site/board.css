/* The board that entries are sorted on. */
.board { display: grid; grid-template-columns: 20rem minmax(0, 1fr); gap: 1.25rem; align-items: start; outline: none }
.board ul { display: grid; grid-template-columns: minmax(0, 1fr); gap: 0.5rem; align-content: start; min-height: 5rem }
.board ul[data-hint]:not(:has(li))::after {
  content: attr(data-hint);
  padding: 1rem;
  text-align: center;
  font-size: 0.9rem;
  color: var(--muted-foreground);
}

.pile {
  position: sticky;
  top: calc(var(--look-bars) + 0.75rem);
  display: flex;
  flex-direction: column;
  gap: 0.5rem;
  max-height: calc(100dvh - var(--look-bars) - 1.5rem);
  padding-right: 1rem;
  border-right: 1px solid var(--border);
}
.pile h2 { margin: 0; font-size: 1.2rem }
.pile ul { overflow-y: auto; padding: 2px; scrollbar-width: thin }

/* An entry is its own card, so the list's row adds only a handle, at the card's lower corner. */
.board li { position: relative; display: block; padding: 0; border: 0; background: none }
.board li > button { position: absolute; z-index: 1; right: 0.25rem; bottom: 1.35rem; width: 24px; height: 24px; min-width: 0; min-height: 0; padding: 3px 6px }

/* An entry goes to the nearest list, so a person's list reaches up behind their summary and their
   warnings. Those take the first two rows, and there's a row for each of 60 entries. */
.board .person { grid-template-rows: repeat(62, auto); gap: 0 }
.board .person > * { grid-column: 1 }
.board .summary { grid-row: 1; z-index: 1 }
.board .warnings { grid-row: 2; z-index: 1; margin-block: 0.25rem 0 }
.board .person ul { grid-row: 1 / -1; grid-template-rows: subgrid; gap: 0 }
.board .person ul::before { content: ""; grid-row: 1 / 3 }
.board .person li { margin-top: 0.5rem }

/* Its list lies over it, so that holding an entry there doesn't push the people down. */
.new-person {
  position: relative;
  display: flex;
  flex-wrap: wrap;
  grid-column: 1 / -1;
  gap: 0 0.75rem;
  place-content: center;
  align-items: center;
  min-height: 3.75rem;
  padding: 0.5rem;
  border: 2px dashed var(--input);
  border-radius: 12px;
}
.new-person :is(h3, p) { display: flex; gap: 0.5rem; align-items: center; margin: 0 }
.new-person ul { position: absolute; z-index: 2; inset: 0; grid-template-columns: 18rem; justify-content: center; min-height: 0 }
.new-person:has(li) { border-color: var(--primary) }
.would-fit { outline: 2px solid var(--primary) }
.would-clash { outline: 2px dashed var(--destructive) }

.move-menu small { flex: none; margin-left: auto; padding-left: 1.5rem }
.progress progress { width: 10rem }
.progress p { margin: 0; font-weight: 600 }

/* On a phone, the unsorted entries are a short list above the people. */
@media (max-width: 44rem) {
  .board { grid-template-columns: minmax(0, 1fr) }
  .pile { position: static; max-height: 55dvh; padding: 0 0 1rem; border: 0; border-bottom: 1px solid var(--border) }
}
