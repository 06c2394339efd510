.leases { display: grid; grid-template-columns: repeat(auto-fill, minmax(min(18rem, 100%), 1fr)); gap: 1rem; margin-top: 1.5rem }

.lease { position: relative; display: flex; flex-direction: column; gap: 0.4rem; overflow-wrap: anywhere }
.lease h2, .lease p { margin: 0 }
.lease:hover { border-color: var(--rent); box-shadow: 0 4px 16px #0001 }
.lease a { color: inherit; text-decoration: none }

/* The heading's link covers the whole card. */
.lease a::after { content: ""; position: absolute; inset: 0 }

.sketch { height: 10rem; margin-top: auto; padding-block: 0.5rem }
.figures { display: flex; flex-wrap: wrap; align-items: baseline; justify-content: space-between; gap: 0 1rem }
.figures strong { font: 600 1.4rem var(--font-heading) }
