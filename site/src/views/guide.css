.guide { width: min(32rem, 100vw); max-width: none; background: var(--paper); color: var(--ink) }
.guide-head { display: flex; align-items: center; justify-content: space-between }
h2 { font-size: 1.5rem; font-weight: 400 }

.topic { display: grid; gap: 0.35rem; line-height: 1.35 }
pre { margin: 0; padding: 0.5rem 0.8rem; border: 1px solid var(--rule); background: var(--plate); white-space: pre-wrap }
