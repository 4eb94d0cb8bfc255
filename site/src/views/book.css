.book { max-width: 64rem; margin: 0 auto; padding: 0 1.3rem 1.6rem 0.75rem; overflow: clip }

.tab-strip { position: sticky; top: 0; z-index: 1; margin-right: -1rem; background: var(--desk) }
.thumb-index { gap: 3px; padding: 0 0.6rem; border: none; box-shadow: none }

.thumb-index :global([role="tab"]) {
  flex: none;
  padding: 0.3rem 0.9rem;
  border: none;
  border-radius: 7px 7px 0 0;
  background: #cbbd99;
  box-shadow: inset 0 -5px 6px -5px #0008;
  color: var(--ink);
}

.thumb-index :global([role="tab"][aria-selected="true"]) { background: var(--paper); box-shadow: none }

.roundel {
  display: inline-grid;
  place-items: center;
  min-width: 1.2rem;
  height: 1.2rem;
  border: 1px solid;
  border-radius: 1rem;
  font: 700 0.75rem / 1 var(--serif);
}

/* The shadows are the edges of the pages underneath. */
.leaves {
  margin: 0;
  padding: 0;
  background: var(--paper);
  box-shadow: 2px 2px 0 #b9ab88, 4px 4px 0 #f0e6cc, 5px 5px 0 #b9ab88, 7px 7px 0 #e6dabb, 8px 12px 20px #0008;
  perspective: 2600px;
}

.leaf {
  container-type: inline-size;
  min-height: calc(100dvh - 11.5rem);
  padding: 1.3rem clamp(0.7rem, 2.5vw, 2rem) 0.5rem;
  background: var(--paper);
  transform-origin: left;
}

.folio { display: grid; grid-template-columns: 1fr auto 1fr; align-items: center; padding: 0.5rem 1rem }
.folio button:first-child { justify-self: start }
.folio button:last-child { justify-self: end }

/* Going forward, a blank leaf lifts off the new page. Going back, the page itself comes down. */
@media screen and (prefers-reduced-motion: no-preference) {
  .turned-back { animation: lift 0.4s ease-in reverse }
  .turned-forward { position: relative; perspective: inherit }

  .turned-forward::after {
    content: "";
    position: absolute;
    inset: 0;
    background: var(--paper);
    transform-origin: left;
    animation: lift 0.4s ease-in forwards;
    pointer-events: none;
  }
}

@keyframes lift {
  from { box-shadow: 0 0 0 #0000 }
  90% { opacity: 1 }
  to { background: var(--manila); box-shadow: 4rem 0 5rem #0006; opacity: 0; rotate: y -90deg }
}

@media print {
  .book, .leaf { min-height: 0; padding: 0 }
  .leaves, .leaf { background: none; box-shadow: none }
}
