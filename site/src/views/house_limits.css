.setting { grid-template-columns: minmax(0, 1fr) 7rem; align-items: center; line-height: 1.25 }
.setting small { display: block }
.setting input { min-width: 0; text-align: right }
.refusal { color: var(--red-ink) }
