.workshop {
  display: grid;
  grid-template-columns: repeat(auto-fit, minmax(min(100%, max(20rem, 30%)), 1fr));
  gap: .6rem;
}

.panel { max-width: none; padding: .9rem 1rem; }
footer { align-items: center; justify-content: end; margin: 0; }

.week { display: flex; justify-content: space-between; }

.week label {
  display: flex;
  flex-direction: column;
  align-items: center;
  gap: .2rem;
  font-size: .78rem;
}

section p { margin: .6rem 0; font-size: .85rem; }
ul { display: grid; gap: .6rem; margin: 0; padding: 0; list-style: none; font-size: .8rem; }
li { margin: 0; padding-left: .6rem; border-left: 4px solid var(--alloy); }
