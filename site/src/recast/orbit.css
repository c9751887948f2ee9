.orbit {
  --fan: 2.6rem;
  display: grid;
  grid-template-columns: minmax(0, 5fr) 12.5rem minmax(0, 11fr);
  grid-template-areas: "left center right";
  align-items: center;
  animation: arrive 0.35s ease-out;
}

@keyframes arrive {
  from {
    opacity: 0;
    translate: 2rem 0;
  }
}

.spotlight {
  grid-area: center;
  display: grid;
  place-content: center;
  justify-items: center;
  gap: 0.3rem;
  min-height: 12.5rem;
  padding: 1.3rem;
  border-radius: 6.25rem;
  background: radial-gradient(circle at 50% 30%, #fffaf0, #ffe7a3);
  box-shadow: 0 0 5rem 0.5rem #f6bd2b55;
  color: #1b1b22;
  font-size: 0.82rem;
  line-height: 1.3;
  text-align: center;
  --foreground: #1b1b22;
  --muted-foreground: #62502a;
}

.spotlight.vacant {
  outline: 2px dashed #ff9d8a;
  outline-offset: 6px;
}

.spotlight.vacant .eyebrow {
  color: #a82413;
}

.spotlight :global(small) {
  overflow-wrap: anywhere;
  text-wrap: balance;
}

.spotlight h2 {
  font-size: 1.65rem;
  line-height: 1.05;
}

.wing {
  position: relative;
  margin-block: 1.6rem;
}

.wing.left {
  grid-area: left;
  padding-right: var(--fan);
}

.wing.right {
  grid-area: right;
  padding-left: var(--fan);
}

.wing h3 {
  position: absolute;
  bottom: 100%;
}

.wing svg {
  position: absolute;
  top: 0;
  width: var(--fan);
  height: 100%;
  overflow: visible;
}

.left svg {
  right: 0;
  scale: -1 1;
}

.right svg {
  left: 0;
}

path {
  fill: none;
  stroke: #6f77b8;
  stroke-width: 1.5;
  vector-effect: non-scaling-stroke;
}

path.bright {
  stroke: var(--danfo);
  stroke-width: 3;
}

path.faint {
  stroke-dasharray: 2 5;
}

ul {
  display: grid;
  grid-template-columns: minmax(0, 1fr);
  grid-auto-rows: 1fr;
  margin: 0;
  padding: 0;
  list-style: none;
}

.orbit-card,
.nothing {
  display: grid;
  grid-template-columns: minmax(0, 1fr);
  align-content: center;
  gap: 0.3rem;
  margin: 0.25rem 0;
  padding: 0.55rem 0.75rem;
  border: 1px solid #3a4180;
  border-radius: 0.6rem;
  background: #222858;
  overflow-wrap: anywhere;
}

.orbit-card[data-thread="bright"] {
  border-color: var(--danfo);
}

.orbit-card[data-thread="faint"],
.nothing {
  border-style: dashed;
  background: none;
}

.nothing {
  color: var(--muted-foreground);
}

@container stage (width < 44rem) {
  .orbit {
    grid-template-columns: minmax(0, 1fr);
    grid-template-areas: "center" "right" "left";
  }

  .spotlight {
    min-height: 0;
    margin: 1.25rem 0.5rem 0.75rem;
    padding-block: 0.8rem;
  }

  .wing.left,
  .wing.right {
    margin-bottom: 0.5rem;
    padding: 0;
  }

  .wing svg {
    display: none;
  }

  ul {
    grid-auto-rows: auto;
  }
}
