.clues { display: grid; gap: 0.2rem; padding: 0; list-style: none; font-weight: 600; }

.clues b {
  display: inline-block;
  width: 1.35rem;
  margin-right: 0.2rem;
  border-radius: 50%;
  color: white;
  font-size: 0.8rem;
  line-height: 1.35rem;
  text-align: center;
}

.later { font-size: 0.8rem; }
