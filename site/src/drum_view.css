.well { fill: #050607 }
.edges { fill: none; stroke: #26292e; stroke-width: 1.1 }
.plate { stroke: #3a3e45; stroke-width: 0.6 }
.loose .plate { stroke: #5d636c }
.ink { fill: currentColor }
.split { stroke: #050607; stroke-width: 1.8 }
.hinges { stroke: #6a7079; stroke-width: 2.6; stroke-linecap: round }
.spring { fill: var(--brass) }
