.timeline {
  padding: 0.9rem 1rem 1rem;
  border: 1px solid var(--border);
  border-radius: 1rem;
  background: var(--card);
}

header,
.key {
  display: flex;
  flex-wrap: wrap;
  align-items: center;
  justify-content: space-between;
  gap: 0.3rem 1rem;
}

.key {
  margin: 0;
  padding: 0;
  color: var(--muted-foreground);
  font-size: 0.8rem;
  justify-content: start;
}

.key li {
  display: flex;
  align-items: center;
  gap: 0.35rem;
  margin: 0;
}

.key i {
  width: 1.3rem;
  height: 0.8rem;
}

.scroller {
  margin-top: 0.75rem;
  overflow-x: auto;
  scroll-padding-left: 6.5rem;
}

.lane {
  display: grid;
  grid-template-columns: 6.5rem 1fr;
  height: 2.1rem;
  border-bottom: 1px solid var(--border);
}

.headings {
  height: 3.1rem;
}

.who {
  position: sticky;
  left: 0;
  z-index: 1;
  display: flex;
  align-items: center;
  overflow: hidden;
  background: var(--card);
  font-size: 0.85rem;
  font-weight: 600;
}

.who :global(.actor-name) {
  overflow: hidden;
  text-overflow: ellipsis;
  white-space: nowrap;
}

.track,
.overlay {
  position: relative;
}

.track > *,
.overlay > * {
  position: absolute;
  inset-block: 0;
  height: auto;
  min-height: 0;
}

.heading,
.scene-line {
  border-left: 1px solid var(--border);
  border-radius: 0;
}

.interval {
  background: var(--paper);
}

.hold {
  background: light-dark(#d3efe6, #17453c);
  box-shadow: inset 1px 0 #2f9c80, inset -1px 0 #2f9c80;
  font-size: 0.72rem;
  font-style: normal;
  font-weight: 600;
  line-height: 3.1rem;
  text-align: center;
}

.heading {
  display: grid;
  grid-template-columns: minmax(0, 1fr);
  align-content: start;
  gap: 0;
  width: 100%;
  height: 100%;
  padding: 0 0 0 0.2rem;
  overflow: hidden;
  font-size: 0.72rem;
  font-weight: 600;
  line-height: 1.25;
  white-space: normal;
}

.heading span {
  display: -webkit-box;
  -webkit-box-orient: vertical;
  -webkit-line-clamp: 2;
  overflow: hidden;
  text-overflow: ellipsis;
}

:global(.scene-tip) {
  --popover-width: max-content;
  max-width: min(19rem, 90vw);
  overflow-wrap: anywhere;
}

.block {
  border-radius: 0.3rem;
  background: light-dark(#dcdff6, #343c7c);
  color: var(--foreground);
}

.track .block {
  display: block;
  inset-block: 0.25rem;
  padding: 0 0.3rem;
  overflow: hidden;
  box-shadow: inset 1px 0 var(--card);
  font-size: 0.72rem;
  font-weight: 600;
  text-overflow: ellipsis;
  white-space: nowrap;
}

.block.new {
  background: var(--danfo);
  color: #1b1b22;
}

.block.vacant {
  border: 1px dashed var(--destructive);
  background: var(--destructive-soft);
  color: var(--destructive);
}

.track .block:hover,
.track .block.centered {
  box-shadow: inset 0 0 0 2px currentColor;
}

.change {
  background: repeating-linear-gradient(-55deg, light-dark(#7880c2, #8d95d8) 0 1.5px, #0000 1.5px 5px);
}

.track .change {
  inset-block: 0.65rem;
}

.overlay {
  height: 0.85rem;
  border-radius: 0.2rem;
  background: #0d102b80;
}

.overlay .wanted {
  bottom: 50%;
  background: #ffe7a3;
}

.overlay .held {
  top: 50%;
  background: #6f77b8;
}

.overlay .clashing {
  background: #ff7d68;
}
