.carton-query { color: var(--blue-pencil); font-size: 0.92rem; line-height: 1.25; overflow-wrap: anywhere }

.cartons { max-height: 24rem; background: var(--paper) }
.cartons :global(:is(td, th)) { padding: 0.2rem 0.4rem; font-size: 0.85rem }
