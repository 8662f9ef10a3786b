.series { --gap: 0.75rem }
ul { columns: 17rem }
li { margin: 0 }
