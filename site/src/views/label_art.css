.definitions { position: absolute; width: 0; height: 0 }
.glue { fill: #d9b98a; opacity: 0.25 }
.print { font-family: "Gill Sans", "Trebuchet MS", "Liberation Sans", sans-serif; font-weight: 700 }
.clue { font-weight: 700; letter-spacing: 2px }
.stamp { font-family: var(--font-typed); font-weight: 700 }
