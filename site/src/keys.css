/* The help hangs from the foot of the cabinet, and shows while the keyboard is on the board. */
.keys {
  position: absolute;
  z-index: 1;
  inset: calc(100% - 0.5rem) 0 auto;
  display: flex;
  flex-wrap: wrap;
  justify-content: center;
  gap: 0.2rem 1rem;
  width: fit-content;
  margin-inline: auto;
  padding: 0.25rem 1rem;
  border: 1px solid var(--amber);
  border-radius: var(--radius);
  background: #15171b;
  font-size: 0.85rem;
  visibility: hidden;
  pointer-events: none;
}

:global(#board:focus-visible) + .keys { visibility: visible }
