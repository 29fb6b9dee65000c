.lists :global([role=tablist]) { flex-wrap: wrap; row-gap: 0 }
.lists :global([role=tabpanel]) { margin: 0; padding: 0 }

.names {
  display: flex;
  flex-wrap: wrap;
  gap: 0.15rem 0.85rem;
  margin: 0;
  padding: 0;
  color: #9aa1ac;
  font-size: 0.74rem;
  font-weight: 600;
  letter-spacing: 0.02em;
  list-style: none;
}

.lines { flex-direction: column }
.names li { margin: 0 }
.names .showing { color: var(--amber) }

.shared { display: grid; gap: 0.5rem; justify-items: start }

form { display: grid; gap: 0.5rem }
textarea { min-height: 5rem; max-height: 11rem }
.notes { max-height: 24rem; overflow-y: auto }
.notes p { margin: 0; color: #a7adb7; font-size: 0.82rem; overflow-wrap: anywhere }
.notes .note { color: #ffab8f }
