.pallet {
  display: grid;
  grid-template-columns: 9.5rem minmax(0, 1fr);
  padding: 0.8rem 0 0.3rem;
  border-top: 1px solid var(--rule);
  outline: none;
  break-inside: avoid;
}

.preamble { border-top: none; padding-bottom: 0 }

.vignette {
  --engraving-height: 12rem;
  display: grid;
  gap: 0.9rem;
  align-content: start;
  justify-items: center;
  padding: 0.2rem 0 0.6rem;
}

.stamp {
  padding: 0.1rem 0.5rem;
  border: 3px double;
  color: var(--faint-ink);
  font: 700 0.75rem var(--typewriter);
  letter-spacing: 0.12em;
  text-transform: uppercase;
  rotate: -4deg;
}

.stamp-sound { color: var(--green-ink) }
.stamp-faulty { color: var(--red-ink) }
.stamp-queried { color: var(--blue-pencil) }

/* The columns are the line numbers, the text, room for a transposition mark, and the margin. */
.lines {
  display: grid;
  grid-template-columns: 2.2rem minmax(0, 1.1fr) 2rem minmax(0, 1fr);
  align-content: start;
}

.marked-line { display: grid; grid-column: 1 / -1; grid-template-columns: subgrid }

.line-number {
  grid-column: 1;
  padding: 0.3rem 0.7rem 0 0;
  color: var(--faint-ink);
  font-size: 0.75rem;
  text-align: right;
}

.line { grid-column: 2; min-height: 0.5rem; padding: 0.12rem 0 }
.margin { grid-column: 4; padding-left: 0.7rem; border-left: 1px solid #d9a79a }

.typed { font: 0.9rem / 1.5 var(--typewriter); white-space: pre-wrap; overflow-wrap: anywhere }
.heading { font-size: 1.05rem; font-weight: 700 }
.remark { color: var(--faint-ink) }
.gloss { font-size: 0.8rem; line-height: 1.35 }

mark {
  padding: 0;
  background: none;
  color: inherit;
  text-decoration: underline 1.5px var(--red-ink);
  text-decoration-skip-ink: none;
  text-underline-offset: 0.2em;
}

.under-crushed { text-decoration-style: wavy }
.under-buried { text-decoration-style: double; text-decoration-thickness: 1px }
.under-overhang, .under-ledge { text-decoration-style: dashed }
.under-query { background: #23549a1a; text-decoration: underline dotted 2px var(--blue-pencil) }

.query { padding: 0.2rem 0.3rem; color: var(--blue-pencil); font-size: 0.92rem; line-height: 1.25; overflow-wrap: anywhere }

/* A narrow page has no room for a margin, so each note goes under its line. */
@container (max-width: 42rem) {
  .lines { grid-template-columns: 1.8rem minmax(0, 1fr) 2rem }
  .margin { grid-column: 2; padding-left: 0.3rem }
}

@container (max-width: 28rem) {
  .pallet { grid-template-columns: minmax(0, 1fr) }
  .vignette { grid-template-columns: 1fr 9rem; align-items: center; padding: 0 }
}
