.top-bar { display: flex; align-items: center; gap: 10px; min-height: 50px }
.logo { flex: none; width: 30px }
.logo path { fill: none; stroke: #e6bd7c; stroke-width: 2.2; stroke-linecap: round }
h1 { margin: 0; font-size: 20px; line-height: 1.1 }
.commands { display: flex; align-items: center; gap: 2px; margin-left: auto }
