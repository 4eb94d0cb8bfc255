.carton-query { color: var(--blue-pencil); font-size: 0.92rem; line-height: 1.25; overflow-wrap: anywhere }

.cartons { max-height: 22rem; margin: 0; padding: 0 }
.cartons :global(:is(td, th)) { height: 1.9rem; padding: 0 0.4rem; font-size: 0.85rem }
