.paper { container-type: inline-size; margin: 0 1rem 1rem; padding: 1.5rem; background: var(--paper) }
