.missed-cost { display: flex; flex-wrap: wrap; align-items: center; gap: 0.75rem 2.5rem }
.missed-cost > div { flex: 1 1 18rem }
h2 { margin: 0 0 0.25rem; font-size: 1.15rem }
p { margin: 0 }
