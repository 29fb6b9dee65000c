/* There's room for two lines, so that the list doesn't jump as the sentence changes. */
p { min-height: 2lh }

ol { display: grid; gap: 0.3rem; margin: 0; padding: 0; list-style: none }

li {
  display: grid;
  grid-template-columns: 8.6rem 1fr 4.2rem;
  align-items: center;
  gap: 0.6rem;
  margin: 0;
  color: #c3c8d0;
  font-size: 0.9rem;
}

.name { font-weight: 600; letter-spacing: 0.04em; white-space: nowrap }
.flips { font-variant-numeric: tabular-nums; text-align: end; white-space: nowrap }
.track { border-radius: 3px; background: #ffffff0d }
.track span { display: block; height: 0.5rem; border-radius: 3px; background: #5b626d }

/* A whole departure leaves a phone no room for a bar beside it, so that goes underneath. */
.whole li { grid-template-columns: 1fr auto; row-gap: 0 }
.whole .track { grid-area: 2 / 1 / auto / -1 }
.whole .track span { height: 0.3rem }

.chosen { color: var(--amber) }
.chosen .track span { background: var(--amber) }
