.gallery { width: min(66rem, 94vw); max-width: none; }

.plots {
  display: grid;
  grid-template-columns: repeat(auto-fill, minmax(min(11rem, 42%), 1fr));
  gap: 1rem;
}

.choice { position: relative; display: grid; gap: 0.4rem; padding: 0; font-weight: 600; text-align: center; }
.choice canvas { width: 100%; height: auto; border-radius: var(--radius); }
.choice:hover canvas { box-shadow: 0 0 0 3px var(--border); }
.choice[aria-current="true"] canvas { box-shadow: 0 0 0 3px #e0862e; }

.choice small {
  position: absolute;
  top: 0.35rem;
  right: 0.35rem;
  display: flex;
  align-items: center;
  padding: 0.1rem 0.5rem 0.1rem 0.3rem;
  border-radius: 1rem;
  color: #3d3028;
}

.rosette-gold { background: #fbd34d; }
.rosette-silver { background: #eceff1; }
