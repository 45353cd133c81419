.notice { padding-inline-start: 0.75rem; border-inline-start: 3px solid var(--blur); font-size: 0.9rem }
