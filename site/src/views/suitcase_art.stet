// The drawing of the closed suitcase.
import ../rules/labels { Label }
import ../rules/records { Line }
import ./label_art { LabelArt }

// Where each label is stuck, and at what angle.
const label_places = [(235, 300, -8), (470, 350, 5), (705, 330, 9)]

pub view SuitcaseArt(owner: Line, labels: [Label]) {
  <svg
    viewBox="30 0 840 490"
    role="img"
    aria-label="A leather suitcase with three torn labels, a tag and a brass plate"
  >
    <Leather/>
    for x in [170, 730] { <Strap x={x}/> }
    for i, label in labels key i {
      (x, y, angle) = label_places[i]
      <g transform="translate({x} {y}) rotate({angle})"><LabelArt label={label}/></g>
    }
    <Plate owner={owner}/>
    <Tag owner={owner}/>
  </svg>
}

view Leather() {
  <defs>
    <radialGradient id="hide" cx="0.42" cy="0.35" r="0.8">
      <stop offset="0" stop-color="#ad6f3a"/>
      <stop offset="1" stop-color="#633516"/>
    </radialGradient>
    <filter id="grain" x="0" y="0" width="1" height="1">
      <feTurbulence type="fractalNoise" baseFrequency="0.02 0.035" numOctaves="5"/>
      <feColorMatrix values="0 0 0 0 0.12  0 0 0 0 0.04  0 0 0 0 0  0 0 0 1.1 -0.36"/>
      <feComposite in2="SourceGraphic" operator="atop"/>
    </filter>
  </defs>
  <ellipse cx="450" cy="466" rx="415" ry="17" fill="#3a2410" opacity="0.22"/>
  <path d="M365 68C360 4 540 4 535 68" fill="none" stroke="#42230e" stroke-width="24"/>
  <path d="M365 68C360 4 540 4 535 68" class="stitches"/>
  for x in [345, 515] {
    <rect x={x} y="54" width="40" height="22" rx="5" class="brass"/>
  }
  <rect x="50" y="70" width="800" height="394" rx="30" fill="url(#hide)" filter="url(#grain)"/>
  <path d="M51 116H849" stroke="#3a1e0b" stroke-width="4" opacity="0.7"/>
  <rect x="64" y="84" width="772" height="366" rx="20" class="stitches"/>
  for across in [1, -1] {
    for down in [1, -1] { <Corner across={across} down={down}/> }
  }
}

view Corner(across: Int, down: Int) {
  <g transform="translate(450 267) scale({across} {down})">
    <path d="M401 122v45a31 31 0 0 1-31 31h-45a76 76 0 0 1 76-76z" fill="#42230e"/>
    for (x, y) in [(388, 142), (380, 177), (345, 185)] key x {
      <circle cx={x} cy={y} r="4" class="brass"/>
    }
  </g>
}

view Strap(x: Int) {
  <g transform="translate({x} 0)">
    <rect x="-23" y="66" width="46" height="402" rx="4" fill="#4c2911"/>
    <path d="M-17 70V464M17 70V464" class="stitches"/>
    <rect
      x="-28"
      y="98"
      width="56"
      height="44"
      rx="7"
      fill="none"
      stroke="#d3ab55"
      stroke-width="6"
    />
    <path d="M0 98v30" stroke="#ecd08a" stroke-width="5" stroke-linecap="round"/>
    <circle cy="160" r="3" fill="#1f0f05"/>
  </g>
}

view Plate(owner: Line) {
  <g transform="translate(372 156)" text-anchor="middle" fill="#3d2a08">
    <rect x="-102" y="-28" width="204" height="56" rx="7" class="brass"/>
    for x in [-93, 93] { <circle cx={x} r="3" fill="#7a5a1c"/> }
    <text y="-5" font-size="17" font-style="italic">"{owner.given}, {owner.age else 0} today"</text>
    <text y="16" font-size="17" font-style="italic">
      "from {owner.companions.join(" and ")}, {owner.year}"
    </text>
  </g>
}

view Tag(owner: Line) {
  <g transform="translate(528 150) rotate(9)">
    <path class="tag" d="M-16-18 6-40H176l-9 13 8 12-10 13 7 12-12 14 5 16H6L-16 18z"/>
    <circle r="7" fill="#633516" stroke="#a8352a" stroke-width="5"/>
    <path d="M20 2H166M20 31H160" stroke="#b39b68"/>
    <text x="167" y="-4" font-size="22" text-anchor="end" class="ink">
      "{owner.given} {owner.spelling}"
    </text>
    <text x="30" y="26" font-size="20" class="ink">{owner.trade?.name else ""}</text>
  </g>
  <path
    d="M524 32C550 70 514 110 528 150 540 105 556 70 524 32"
    fill="none"
    stroke="#eadcb8"
    stroke-width="2.5"
  />
}
