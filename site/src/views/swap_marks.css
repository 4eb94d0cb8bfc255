/* It spans the rows from one line down to just above the other, and is then lowered half a line. */
.transposition { position: relative; grid-column: 3; color: var(--blue-pencil); translate: 0 0.8rem }

.transposition svg {
  position: absolute;
  left: 0.2rem;
  width: 1.7rem;
  height: 100%;
  overflow: visible;
  fill: none;
  stroke: currentColor;
  stroke-width: 2px;
}

.transposition path { vector-effect: non-scaling-stroke }

.transposition::before, .transposition::after {
  content: "";
  position: absolute;
  left: 0.2rem;
  width: 9px;
  height: 9px;
  border: solid;
  border-width: 0 0 2px 2px;
  rotate: 45deg;
}

.transposition::before { top: -4.5px }
.transposition::after { bottom: -4.5px }

.passed-over { padding: 0.3rem; font-size: 0.85rem; line-height: 1.25 }
