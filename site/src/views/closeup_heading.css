header { display: flex; align-items: center }
h2 { flex: 1 }
