.period { gap: 0.6rem; }
.period > p { margin: 0; }
