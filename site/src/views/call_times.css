.group-messages button { max-width: 100%; height: auto; white-space: normal; overflow-wrap: anywhere; }

@media print { .group-messages { display: none; } }
