// The drawings of the three labels. Each is about 220 by 160, and is centered on the origin.
import ../rules/labels { Label }
import ./flag { Flag }

// The torn edges that every drawing of a label is clipped to. The page draws this once.
pub view SharedArt() {
  <svg class="definitions" aria-hidden="true">
    <defs>
      <clipPath id="torn-left">
        <path d="M-30-90l-9 28 12 12-14 16 7 13-12 15 9 14-13 17 10 12-16 19 8 34H130V-90z"/>
      </clipPath>
      <clipPath id="torn-below">
        <path d="M-130-90H130V8l-38 12-17-7-20 19-19-4-23 15-21-7-24 14-20-6-24 15-54 3z"/>
      </clipPath>
    </defs>
  </svg>
}

pub view LabelArt(label: Label) {
  match label {
    :steamer(ending, year) => <SteamerLabel ending={ending} year={year}/>
    :lodging(ending) => <LodgingLabel ending={ending}/>
    :customs(country) => {
      <rect class="glue" x="-88" y="-72" width="176" height="144"/>
      <g clip-path="url(#torn-below)">
        <rect x="-88" y="-72" width="176" height="144" fill="#efe6cf"/>
        <rect
          x="-80"
          y="-64"
          width="160"
          height="128"
          fill="none"
          stroke="#2c2219"
          stroke-dasharray="5 3"
        />
        <text class="print" y="-43" font-size="14" letter-spacing="3" text-anchor="middle">
          "CUSTOMS"
        </text>
        <g transform="translate(0 -4) scale(2.8)"><Flag country={country}/></g>
      </g>
    }
  }
}

view SteamerLabel(ending: Str, year: Int) {
  <rect class="glue" x="-110" y="-72" width="220" height="144" rx="8"/>
  <g clip-path="url(#torn-left)">
    <rect x="-110" y="-72" width="220" height="144" rx="8" fill="#f3e6c4"/>
    <path d="M-104-66H104v36H-104z" fill="#a8352a"/>
    <path d="M-104-66H104V66H-104zM-104 22H104" fill="none" stroke="#a8352a" stroke-width="2"/>
    <text class="print" x="96" y="-42" font-size="15" text-anchor="end" fill="#f3e6c4">
      "BY STEAMER TO"
    </text>
    <text class="clue" x="-31" y="9" font-size="38" fill="#22304f">{ending}</text>
    <text class="stamp" x="-4" y="57" font-size="32" transform="rotate(-4)" fill="#563a86">
      "{year}"
    </text>
  </g>
}

view LodgingLabel(ending: Str) {
  <ellipse class="glue" rx="112" ry="76"/>
  <g clip-path="url(#torn-left)" fill="#f5dd9c">
    <ellipse rx="112" ry="76" fill="#f3e6c4"/>
    <ellipse rx="107" ry="71" fill="#1f5a5c"/>
    <ellipse rx="100" ry="64" fill="none" stroke="#e0bc6c" stroke-width="1.5"/>
    <text x="-16" y="-32" font-size="16" font-style="italic">"Rooms at"</text>
    <text class="clue" x="-33" y="10" font-size="31">{ending}</text>
    <path d="M-60-22H82M-60 22H82" stroke="#e0bc6c"/>
    <text class="print" x="-26" y="41" font-size="11">"CLEAN BEDS"</text>
  </g>
}
