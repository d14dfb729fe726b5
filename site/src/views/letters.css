.letters {
  display: grid;
  grid-template-columns: repeat(2, minmax(0, 1fr));
  gap: 1.5rem;
  margin: 1.25rem 0.25rem 0.5rem;
}

.letter {
  padding: 1rem 1.4rem;
  background: linear-gradient(transparent 49%, #0000000d 50%, #ffffff40 50.5%, transparent 56%) var(--stationery, #fffaec);
  box-shadow: 0 3px 10px #0004;
  rotate: -0.8deg;
}

.letter:nth-child(2) { --stationery: #e6edf0; rotate: 0.9deg }
.letter:nth-child(3) { --stationery: #f6e6df; rotate: 0.5deg }
.letter:nth-child(4) { --stationery: #eff0dc }

.kicker { text-align: right }
.handwritten { display: grid; gap: 0.45rem; font-size: 1.08rem; line-height: 1.3 }
.signature { font-size: 1.4rem; text-align: right }

@media (max-width: 40rem) {
  .letters { grid-template-columns: minmax(0, 1fr) }
}
