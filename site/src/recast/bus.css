.road {
  padding-bottom: 0.8rem;
  border-bottom: 2px solid var(--border);
}

.bus {
  --tyre: radial-gradient(circle, #d8d4c8 0 22%, light-dark(#1b1b22, #4a4c60) 26% 68%, transparent 71%);
  position: relative;
  padding: 0.6rem 2.2rem 0 0.7rem;
  border-radius: 0.9rem 2.6rem 0.6rem 0.5rem;
  background: var(--danfo);
  color: #1b1b22;
}

/* These are the wheels and the headlamp. */
.bus::before {
  content: "";
  position: absolute;
  inset: auto 9% -0.95rem;
  height: 2rem;
  background:
    var(--tyre) left / 2rem 2rem no-repeat,
    var(--tyre) right / 2rem 2rem no-repeat;
}

.bus::after {
  content: "";
  position: absolute;
  right: 0;
  bottom: 1.9rem;
  width: 0.5rem;
  height: 0.9rem;
  border-radius: 0.4rem 0 0 0.4rem;
  background: #fffbe8;
}

.bus p {
  margin: 0.2rem -2.2rem 0 -0.7rem;
  padding: 0.1rem 0 0.2rem;
  border-top: 5px double #1b1b22;
  font-size: 0.72rem;
  font-weight: 600;
  text-align: center;
}

.windows {
  display: flex;
  flex-wrap: wrap;
  gap: 0.3rem;
}

.seat {
  display: grid;
  grid-template-columns: 100%;
  align-content: start;
  min-width: 3.2rem;
  max-width: 5.9rem;
  gap: 0.1rem;
  padding: 0;
  background: none;
  color: inherit;
  text-align: center;
}

.window {
  display: grid;
  place-items: center;
  height: 2.5rem;
  overflow: hidden;
  border-radius: 0.45rem;
  background: #232a55;
}

.seat:hover .window {
  background: #3a4384;
}

.window :global(.avatar) {
  color-scheme: light;
  transition: translate 0.25s;
}

.name {
  font-size: 0.72rem;
  font-weight: 600;
  overflow-wrap: anywhere;
  white-space: normal;
}

.seat[aria-pressed="false"] .window :global(.avatar) {
  translate: 0 2.6rem;
}

.seat[aria-pressed="false"] .name {
  color: #8c1408;
  text-decoration: line-through;
}
