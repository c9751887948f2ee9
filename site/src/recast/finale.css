.finale {
  display: grid;
  grid-template-columns: minmax(0, 1fr);
  align-content: center;
  justify-items: center;
  gap: 0.6rem;
  padding-block: 0.75rem;
  text-align: center;
  animation: lights-up 0.7s ease-out;
}

@keyframes lights-up {
  from {
    opacity: 0;
    scale: 0.96;
  }
}

h2 {
  color: var(--danfo);
  font-size: 2.3rem;
  line-height: 1.1;
  text-shadow: 0 0 2.5rem #f6bd2b88;
}

.button {
  background: var(--danfo);
  color: #1b1b22;
  font-weight: 600;
}

ul {
  display: grid;
  grid-template-columns: repeat(auto-fit, minmax(min(11.5rem, 45%), 1fr));
  gap: 0.5rem;
  width: 100%;
  margin: 0.6rem 0 0;
  padding: 0;
  list-style: none;
}

li {
  margin: 0;
  padding: 0.55rem 0.7rem;
  border: 1px solid #3a4180;
  border-radius: 0.6rem;
  background: #222858;
  text-align: left;
}

li.recast {
  border-color: #f6bd2b88;
}

li div {
  display: flex;
  flex-wrap: wrap;
  gap: 0.25rem;
  margin-top: 0.3rem;
  font-size: 0.8rem;
}

.new :global(.role) {
  border-color: var(--danfo);
  background: var(--danfo);
  color: #1b1b22;
}
