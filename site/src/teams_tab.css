/* An address is only of use if all of it can be read. */
.entered-by { min-width: 9rem; white-space: normal; overflow-wrap: anywhere }
.email { display: block }
