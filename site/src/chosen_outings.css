.what { display: flex; align-items: center; gap: 1.1rem; overflow-wrap: anywhere }
