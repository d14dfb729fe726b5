svg {
  display: block;
  width: 100%;
  max-width: clamp(26rem, (100dvh - 28rem) * 1.7, 48rem);
  margin: 0 auto;
}

.stitches { fill: none; stroke: #dcb27a; stroke-width: 1.5; stroke-dasharray: 7 5; opacity: 0.55 }
.brass { fill: #dbb867; stroke: #7a5a1c; stroke-width: 1.5 }
.tag { fill: #efdca9; filter: drop-shadow(2px 4px 3px #0007) }
.ink { font-style: italic; fill: var(--blue-ink) }
