.stars { display: inline-flex; gap: 0.1em; color: #bfae8c }
.earned { fill: #f2b705; color: #a37400 }
