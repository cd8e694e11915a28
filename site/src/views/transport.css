.transport { display: flex; flex: 1 1 38rem; flex-wrap: wrap; gap: 0.3rem 0.7rem; align-items: center }
.buttons { display: flex; gap: 0.3rem }
button:not(.primary, .ghost) { border: 1px solid var(--rule); background: var(--sheet) }
button:not(.primary, .ghost, :disabled):hover { border-color: var(--ink) }

/* With padding, "Replay" would widen this on a touch screen, and push Step aside. */
.primary { min-width: 6rem; padding-inline: 0 }

input { flex: 1 1 5rem; width: auto; min-width: 0 }
select { width: auto }
.progress { white-space: nowrap; color: var(--faint); font-size: 0.85rem; font-variant-numeric: tabular-nums }

@media (max-width: 640px) {
  .buttons { flex-basis: 100% }
  .buttons button:not(.icon) { flex: 1 }
}
