.purse { background: var(--gold-soft); border-color: var(--gold); --gap: 0.75rem }
.held strong { font: 700 3.25rem/1 var(--font-heading) }

.coins { display: flex; flex-wrap: wrap; gap: 0.35rem }
.coin {
  display: grid;
  place-items: center;
  width: 2.9rem;
  height: 2.9rem;
  border: 2px solid var(--gold-edge);
  border-radius: 50%;
  background: conic-gradient(var(--gold) var(--full, 0%), transparent 0);
  box-shadow: inset 0 0 0 3px #ffffff59;
}
.to-come { border-style: dashed; box-shadow: none; color: var(--gold-edge); font-size: 0.8rem; font-weight: 700 }
