/* The desk is always light, since its pages are paper. */
.desk { --background: #fdf9ee; --card: #fdf9ee; --popover: #fdf9ee; background: none; color: var(--ink) }

@media screen {
  .side-by-side { display: grid; grid-template: auto minmax(0, 1fr) / minmax(0, 1fr); height: 100dvh }
}

@media print {
  .copy-and-proof { display: block }
}
