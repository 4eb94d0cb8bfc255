.caret {
  position: relative;
  padding: 0.1rem 0 0.15rem 1.2rem;
  color: var(--blue-pencil);
  font: italic 0.85rem / 1.25 var(--serif);
}

.caret::before {
  content: "";
  position: absolute;
  top: 0.55rem;
  left: 0.15rem;
  width: 10px;
  height: 10px;
  border: solid;
  border-width: 2px 0 0 2px;
  transform: scaleY(1.4) rotate(45deg);
}
