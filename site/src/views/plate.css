.note {
  display: block;
  width: 100%;
  padding: 0.2rem 0.3rem;
  color: var(--red-ink);
  font: italic 0.92rem / 1.25 var(--serif);
  text-align: left;
  white-space: normal;
  cursor: pointer;
}

.note b { font-style: normal }
.note::after { content: "\a0▸" / ""; font-style: normal }
.note[aria-expanded="true"]::after { content: "\a0▾" / "" }
.note:hover, .note[aria-expanded="true"] { background: #b0281c14 }

.plate {
  position: relative;
  grid-column: 1 / -1;
  display: grid;
  grid-template-columns: repeat(auto-fit, minmax(min(16rem, 100%), 1fr));
  gap: 1rem 1.5rem;
  align-items: center;
  margin: 0.7rem 0.25rem 1rem;
  padding: 1.3rem 1.5rem 1rem;
  border: 1px solid var(--ink);
  outline: 2px solid var(--ink);
  outline-offset: 2px;
  background: var(--plate);
  scroll-margin: 4rem 0 1rem;
}

figcaption { margin-top: 0.4rem; font-size: 0.8rem; text-align: center }
.close { position: absolute; top: 0.3rem; right: 0.3rem }

.reckoning { display: grid; gap: 0.6rem }
h3 { color: var(--red-ink); font-size: 1.25rem }

.working { display: block; font-size: 0.95rem }
.working div { display: flex; gap: 1rem; align-items: end; justify-content: space-between; padding: 0.15rem 0 }
.working dt { color: inherit; font: inherit }
.working dd { font-variant-numeric: lining-nums tabular-nums; white-space: nowrap }
.step-total { border-top: 1px solid; font-weight: 700 }
.step-outcome { border-top: 1px solid; border-bottom: 3px double; color: var(--red-ink); font-weight: 700 }

.plan { display: flex; gap: 0.8rem; align-items: center }
.plan svg { flex: none; width: 7.5rem; max-height: 7rem }
.plan figcaption { text-align: left }
.plan rect { vector-effect: non-scaling-stroke }
.boards { fill: url(#grain); stroke: var(--ink); stroke-width: 2px }
.spot { fill: #faf3e070; stroke: var(--red-ink); stroke-width: 1.3px }
