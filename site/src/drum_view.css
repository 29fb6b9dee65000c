.well { fill: #050607 }
.stack { fill: none; stroke: #26292e; stroke-width: 1.1 }
.card { stroke: #3a3e45; stroke-width: 0.6 }
.loose .card { stroke: #5d636c }
.ink { fill: var(--ink) }
.shadow { fill: black }
.split { stroke: #050607; stroke-width: 1.8 }
.hinges { stroke: #6a7079; stroke-width: 2.6; stroke-linecap: round }
.spring { fill: var(--brass) }
