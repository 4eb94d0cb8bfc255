.copy {
  display: grid;
  grid-template-columns: minmax(0, 1fr);
  gap: 0.7rem;
  margin: 0 0.75rem 1rem;
  padding: 0.2rem 0.75rem 0.75rem;
  border-radius: 4px;
  background: var(--manila);
  box-shadow: 0 6px 18px #0006;
}

.drawer { display: grid; grid-template-columns: minmax(0, 1fr); gap: 0.6rem; margin: 0; padding: 0 }
.hint { font-size: 0.9rem }

.editor { --code-min-height: 12rem; --code-max-height: max(12rem, 100dvh - 13.5rem) }
.drawer-sheet .editor { --code-min-height: var(--code-max-height) }

@media (max-width: 899px) {
  .editor { --code-max-height: 13rem }
}

.toolbar { display: flex; flex-wrap: wrap; justify-content: space-between }
