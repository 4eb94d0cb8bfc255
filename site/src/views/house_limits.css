.setting { display: flex; align-items: center; justify-content: space-between; line-height: 1.25 }
.setting .input { flex: none; width: 7rem; padding-right: 0.5rem }
.setting small { display: block }
.setting input { min-width: 0; text-align: right }
.refusal { color: var(--red-ink) }
