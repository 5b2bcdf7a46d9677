/* The list of series */
.series h2 { margin: 0; min-width: 0; overflow-wrap: anywhere }
.signatures { list-style: none; margin: 0; padding: 0; font-size: 0.85rem; overflow-wrap: anywhere }
