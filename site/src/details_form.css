.format { display: grid; grid-template-columns: 1fr 1fr; gap: 0.4rem 0.75rem }
.format :is(fieldset, small) { grid-column: 1 / -1 }
.format fieldset { margin-top: 0.6rem }
.format .row { column-gap: 1.5rem }

.regions { display: grid; gap: 0.5rem }
.region-row { display: grid; grid-template-columns: minmax(0, 1fr) 7.5rem 2.25rem; gap: 0.5rem }
.region-row :is(input, select) { width: 100% }
.headings { font-weight: 500 }
