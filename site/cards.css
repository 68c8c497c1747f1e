/* People, their entries, and the bars that show years of birth. */
.people {
  display: grid;
  grid-template-columns: repeat(auto-fill, minmax(min(100%, 17rem), 1fr));
  gap: 1rem;
  align-items: start;
}

.person {
  display: grid;
  grid-template-columns: minmax(0, 1fr);
  gap: 0.5rem;
  padding: 0.5rem;
  border: 1px solid var(--border);
  border-radius: 12px;
  background: var(--ledger);
  overflow-wrap: anywhere;
}

/* This is inset as far as an entry's text is, so that the ruler lines up with the bars below. */
.summary { display: grid; gap: 0.25rem; padding: 0.25rem calc(0.75rem + 1px) }
.summary header, .entry header { display: flex; gap: 0.5rem; align-items: center; min-height: 1.75rem }
.summary .end, .entry .end { display: flex; flex: none; margin-inline: auto -0.375rem }
.summary h3 { font-family: var(--font-heading); font-size: 1.2rem; line-height: 1.2 }
.note { font-size: 0.875rem; white-space: pre-line; color: var(--muted-foreground) }
.born { font-weight: 600; color: var(--primary-text) }
.extent { font-size: 0.875rem; line-height: 1.35 }
.person:has(.warning-line) { border-color: var(--destructive) }
.person:has(.warning-line) .born { color: var(--destructive) }

.person :is(p, h3), .entry p { margin: 0 }

.warnings { display: grid; gap: 0.25rem }
.warnings:empty { margin-block: -0.25rem }
.warning-line, .clue { display: flex; gap: 0.5rem; font-size: 0.875rem; line-height: 1.35 }
.warning-line svg, .clue svg { flex: none; margin-top: 0.125rem }
.warning-line {
  padding: 0.5rem 0.75rem;
  border-radius: var(--radius);
  background: light-dark(#fde8e4, #44201b);
  color: light-dark(#8c1d12, #ffc9c0);
}

.entry {
  display: grid;
  gap: 0.2rem;
  padding: 0.5rem 0.75rem 0.75rem;
  border: 1px solid var(--border);
  border-radius: var(--radius);
  background: var(--slip);
  box-shadow: 0 1px 2px #0000000f;
  overflow-wrap: anywhere;
}
.entry.clashing { border-color: var(--destructive); box-shadow: 0 0 0 1px var(--destructive) }
.baptism { --ink: light-dark(#22629b, #8cc0ee) }
.marriage { --ink: light-dark(#96386a, #eda0c8) }
.census { --ink: light-dark(#855a10, #e3bb6b) }
.childs_baptism { --ink: light-dark(#0b7078, #6fd3d6) }
.sponsor { --ink: light-dark(#6445b0, #bfa9f5) }
.burial { --ink: light-dark(#45484d, #c6c9ce) }

.entry-number {
  display: inline-grid;
  flex: none;
  place-items: center;
  width: 1.5rem;
  height: 1.5rem;
  border-radius: 50%;
  background: var(--ink);
  color: var(--slip);
  font-size: 0.8rem;
  font-weight: 700;
}
.kind { display: flex; gap: 0.25rem; align-items: center; font-size: 0.85rem; font-weight: 600; color: var(--ink) }
.written { font-family: var(--font-heading); font-size: 1.05rem; line-height: 1.25 }
.details { font-size: 0.875rem; line-height: 1.35; white-space: pre-line }
.range { font-size: 0.8rem; color: var(--muted-foreground) }
.clue { padding-top: 0.4rem; font-style: italic; color: var(--muted-foreground) }

.track { position: relative; height: 0.5rem; border-radius: 2px; background: light-dark(#00000012, #ffffff1a) }
.track span { position: absolute; min-width: 3px; border-radius: 2px; transition: left 0.25s, width 0.25s }
.bar { inset-block: 0; background: var(--ink); opacity: 0.55 }
.overlap { inset-block: -0.15rem; background: var(--primary-text) }
.ruler { position: relative; padding-top: 1.2rem }
.tick {
  position: absolute;
  inset-block: 0.1rem 0;
  padding-left: 0.2rem;
  border-left: 1px solid var(--border);
  font-size: 0.7rem;
  line-height: 1;
  white-space: nowrap;
  color: var(--muted-foreground);
}
