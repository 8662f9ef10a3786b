.invitation { border-color: var(--primary) }
.invitation h2 { font-size: 1.125rem }
@media print { .invitation { display: none } }
