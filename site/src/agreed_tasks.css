li { padding-block: 0.875rem; break-inside: avoid }
h3 { font-size: 1rem }
.level { flex: 0 1 24rem }
