.mixups { display: grid; gap: 0.5rem }
p { color: var(--soft) }
.shared { color: var(--ice) }
.differing { color: var(--amber) }

ul { display: grid; grid-template-columns: repeat(4, minmax(0, 1fr)); gap: 0.9rem; margin: 0.6rem 0 0; padding: 0; list-style: none }

li {
  display: grid;
  gap: 0.1rem;
  align-content: start;
  justify-items: center;
  margin: 0;
  padding: 0.9rem 0.6rem 1rem;
  border: 1px solid var(--line);
  border-radius: 16px;
  background: var(--panel);
  text-align: center;
}

svg { width: min(100%, 10rem); margin-bottom: 0.3rem }
small { color: var(--soft) }
button { justify-self: start; margin-top: 0.5rem }
.pointer { fill: none; stroke: #7d75a8; stroke-width: 3; stroke-linecap: round; stroke-linejoin: round }

@media (max-width: 760px) {
  ul { grid-template-columns: repeat(2, minmax(0, 1fr)); gap: 0.6rem; font-size: 0.9rem }
}
