.changes { width: 42rem }
h2 { overflow-wrap: anywhere }
