.reply { max-width: 46rem; outline: none; }
textarea, .sent { width: 100%; padding: 1.1rem 1.3rem; background: var(--paper); }
textarea { min-height: 18rem; max-height: none; }
textarea, .sent p { font: 1.08rem/1.45 var(--font-heading); }
.sent { border-radius: var(--radius); }
.sent p { margin: 0.6rem 0 0; white-space: pre-wrap; }
h3 { display: flex; gap: 0.4rem; align-items: center; margin: 0; color: var(--gum); }
