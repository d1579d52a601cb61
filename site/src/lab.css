.lab { display: grid; grid-template-columns: 1fr 1fr; gap: 0.4rem; }
button { background: #16293f; }
button:hover { background: #21405f; }
button[aria-pressed="true"] { color: #081220; background: var(--paper); }
p { grid-column: 1 / -1; margin-top: 0.2rem; }

@media (forced-colors: active) {
  button[aria-pressed="true"] { color: HighlightText; background: Highlight; }
}
