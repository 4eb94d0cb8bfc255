.masthead { display: flex; flex-wrap: wrap; align-items: baseline; gap: 0.4rem 1rem; padding: 0.7rem 0.9rem }

h1 { color: var(--paper); font-size: 1.5rem; font-weight: 400; letter-spacing: 0.02em }
.motto { color: #b9c4b3; font-style: italic }

.tools { display: flex; flex: auto; flex-wrap: wrap; justify-content: end; gap: 0.4rem }
.tool { padding-inline: 0.6rem; border-color: #faf3e055; outline-color: var(--paper); background: none; color: var(--paper) }
.tool:hover { background: #faf3e020 }

.folder { padding: 0.2rem 0; line-height: 1.25 }
.folder small { display: block }
