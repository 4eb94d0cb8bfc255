.masthead {
  display: flex;
  flex-wrap: wrap;
  align-items: baseline;
  gap: 0 1rem;
  padding: 0.8rem 1rem 0.7rem;
  color: var(--paper);
}

h1 { font-size: 1.5rem; font-weight: 400; letter-spacing: 0.02em }
.masthead p { color: #b9c4b3; font-style: italic }

.desk { background: none; color: var(--ink) }

@media screen {
  .side-by-side { display: grid; grid-template: auto minmax(0, 1fr) / minmax(0, 1fr); height: 100dvh }
}
