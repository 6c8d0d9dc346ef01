p { margin: 0; overflow-wrap: anywhere }

@media print { .copy { display: none } }
