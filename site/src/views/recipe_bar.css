.recipe-bar { display: flex; flex-wrap: wrap; align-items: center; gap: 0.5rem; margin-bottom: 0.9rem }

input {
  flex: 1 1 22rem;
  min-width: 0;
  height: auto;
  padding: 0.15rem 0.3rem;
  border-color: transparent;
  background: none;
  box-shadow: none;
  font: 700 clamp(1.5rem, 3.2vw, 2.4rem) / 1.2 var(--font-heading);
  letter-spacing: -0.015em;
  text-overflow: ellipsis;
}

input:hover { border-color: var(--input) }
input:focus { background: var(--card) }
