.share { display: flex; gap: 0.75rem; align-items: center; }
.share b { min-width: 2.6rem; text-align: end; }
.track { flex: 1; min-width: 4rem; height: 0.7rem; border-radius: 0.2rem; overflow: hidden; background: var(--muted); }
.track span { display: block; height: 100%; background: var(--gum); }
.account { margin: 0; font-size: 0.88rem; }
