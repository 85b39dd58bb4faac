/* The columns are equal, so a tool on a short last row is no wider than the rest. */
.barrow {
  display: grid;
  grid-template-columns: repeat(auto-fit, minmax(3.6rem, 1fr));
  gap: 0.3rem;
  max-width: calc(var(--tools) * 6.3rem - 0.3rem);
  margin-inline: auto;
}

.tool {
  position: relative;
  height: auto;
  display: grid;
  justify-items: center;
  gap: 0;
  padding: 0.3rem 0;
  font-size: 0.7rem;
  white-space: nowrap;
}

.tool[aria-pressed="true"] {
  background: light-dark(#e4f1cd, #34452a);
  border-color: var(--primary);
  box-shadow: 0 0 0 2px var(--primary);
}

/* The look lets a pressed button keep its own colors here, so both have to be the system's. */
@media (forced-colors: active) {
  .tool[aria-pressed="true"] { background: ButtonText; color: ButtonFace; box-shadow: none; }
}

.tool canvas { width: 2.9rem; height: 2.9rem; }
.spent canvas { opacity: 0.35; }

.tool small {
  position: absolute;
  top: -0.45rem;
  right: 0.2rem;
  padding: 0 0.35rem;
  border-radius: 1rem;
  background: #3d3028;
  color: #fffaf0;
  font-size: 0.68rem;
}
