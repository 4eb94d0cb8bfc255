/* It spans the rows from one line down to just above the other, and is then lowered half a line. */
.transposition { position: relative; grid-column: 3; color: var(--blue-pencil); translate: 0 0.8rem }

.transposition svg {
  position: absolute;
  left: 0.2rem;
  width: 1.7rem;
  height: 100%;
  overflow: visible;
  fill: none;
  stroke: currentColor;
  stroke-width: 2px;
}

.transposition path { vector-effect: non-scaling-stroke }

.transposition::before, .transposition::after {
  content: "";
  position: absolute;
  left: 0.2rem;
  width: 9px;
  height: 9px;
  border: solid;
  border-width: 0 0 2px 2px;
  rotate: 45deg;
}

.transposition::before { top: -4.5px }
.transposition::after { bottom: -4.5px }

.pencilled {
  display: flex;
  gap: 0.5rem;
  align-items: start;
  padding: 0.2rem 0 0.2rem 0.3rem;
  color: var(--blue-pencil);
  font: italic 0.92rem / 1.25 var(--serif);
}

.pencilled p { flex: 1 }
.pencilled button { flex: none; font-style: normal }

abbr {
  flex: none;
  padding: 0.15rem 0.45rem;
  border: 1.5px solid;
  border-radius: 52% 46% 55% 45%;
  font-weight: 700;
  text-decoration: none;
  rotate: -7deg;
}

.no-swap, .passed-over { padding: 0.3rem; font-size: 0.85rem; line-height: 1.25 }
