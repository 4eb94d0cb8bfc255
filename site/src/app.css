.desk { background: none; color: var(--ink) }

@media screen {
  .side-by-side { display: grid; grid-template: auto minmax(0, 1fr) / minmax(0, 1fr); height: 100dvh }
}
