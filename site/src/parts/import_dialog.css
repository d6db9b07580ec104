.rows { min-height: 6rem; max-height: 11rem; white-space: pre; }
.problems { display: block; margin: 0; list-style: none; overflow-wrap: anywhere; }
.problems li { margin: 0; }
