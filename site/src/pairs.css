.pairs { min-width: 0; }
.pairs > :global(div) { border: 0; border-radius: 0; background: none; box-shadow: none; }
.pairs :global(table) { width: 100%; table-layout: fixed; font-size: inherit; background: none; }
.pairs :global(:is(th, td)) { height: auto; padding: 0; border: 0; background: none; box-shadow: none; line-height: 1.35; }
.pairs :global(tbody tr:nth-child(even) td) { background: var(--sheen); }
.pairs :global(th) { font-size: 0.75rem; color: var(--caption); }
.pairs :global(th:nth-child(2)) { width: 2.6rem; color: var(--paper); }
.pairs :global(th:nth-child(3)) { width: 3.2rem; color: var(--control); }
.pairs :global(td.yours) { font-weight: 700; color: var(--paper); }
.pairs :global(td.control) { color: var(--control); }

.subject { display: flex; align-items: center; }
.name { flex: none; min-width: 4.25rem; }
