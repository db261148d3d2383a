@media (width > 40rem) {
  .new-entry { display: grid; grid-template-columns: 2fr 1fr auto; align-items: start; max-width: none }
  .new-entry button { margin-top: 1.6rem }
}

/* The editor is drawn inside a table's cell, whose text it would otherwise follow. */
.editor { text-align: start; white-space: normal }
