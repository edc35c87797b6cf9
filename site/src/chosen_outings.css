.what { display: flex; align-items: center; gap: 1.1rem; overflow-wrap: anywhere }
.what p { margin: 0.2rem 0 0 }
