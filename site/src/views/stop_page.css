.call {
  display: grid;
  grid-template-columns: minmax(0, 1fr) 13rem;
  gap: 0 1rem;
  padding: 0.9rem 0;
  border-top: 1px solid var(--rule);
  outline: none;
  break-inside: avoid;
}

.work { display: grid; gap: 0.4rem; align-content: start; overflow-wrap: anywhere }
h3 { font: 700 1.05rem var(--typewriter) }
.instructions { padding-left: 1.3rem; list-style: decimal }
.instructions li { margin: 0 }

.scenes { display: grid; grid-template-columns: repeat(3, minmax(0, 1fr)); gap: 1rem; margin-top: 0.6rem }
figcaption { margin-top: 0.2rem; font-size: 0.85rem; text-align: center }

.margin { padding-left: 0.7rem; border-left: 1px solid #d9a79a }
.margin p { padding: 0.2rem 0.3rem 0.4rem; font: italic 0.92rem / 1.25 var(--serif) }
.all-clear { color: var(--green-ink) }
.doubt { color: var(--blue-pencil) }
.damage { color: var(--red-ink) }

@container (max-width: 36rem) {
  .call { grid-template-columns: minmax(0, 1fr); gap: 0.6rem }
}
