.cabinet {
  position: relative;
  border: 7px solid #23262b;
  border-radius: 14px;
  background: linear-gradient(#16181b, #0d0e10);
  box-shadow: 0 0 0 1px #3d4149, inset 0 2px 14px #000, 0 26px 50px -14px #000;
}

/* It's positioned so that the cabinet's shadow doesn't dim it. */
.hint { position: relative; margin: -0.5rem 0 -0.25rem; color: #b6bcc6; text-align: center }
.cabinet:has(svg:focus-visible) + .hint { visibility: hidden }
.hint b { color: var(--cream); font-weight: 600 }

svg {
  display: block;
  width: 100%;
  cursor: grab;
  touch-action: none;
  -webkit-tap-highlight-color: transparent;
  user-select: none;
  -webkit-user-select: none;
}

svg:active { cursor: grabbing }

svg:focus { outline: none }
.cursor { fill: none; stroke: var(--amber); stroke-width: 3; visibility: hidden }
svg:focus-visible .cursor { visibility: visible }

.heading { fill: #a7adb7; font-size: 16px; font-weight: 700; letter-spacing: 0.16em }
.letter { color: var(--cream) }
.figure { color: var(--amber) }
.colon { stroke: var(--amber); stroke-width: 7; stroke-linecap: round }

.lamp.on-time { color: #62c98b }
.lamp.boarding { color: #6cc4ff }
.lamp.expected { color: #d0a6ff }
.lamp.cancelled { color: #ff4f6d }
.lamp.unlit { color: #2a2d33 }
.lamp.disturbed { color: #ff8a66 }
.lamp.hunting { color: var(--amber) }
.bulb { fill: currentColor }
.glow { fill: currentColor; fill-opacity: 0.16 }

.lamp text {
  fill: currentColor;
  font-size: 17px;
  font-weight: 700;
  font-variant-numeric: tabular-nums;
  letter-spacing: 0.06em;
}
