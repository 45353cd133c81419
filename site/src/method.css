.method { display: grid; gap: 0.6rem; font-size: 0.875rem; line-height: 1.45 }
