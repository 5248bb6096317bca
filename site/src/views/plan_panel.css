.dotted { width: 1.1rem; border-top: 2px dotted var(--primary-text); }
