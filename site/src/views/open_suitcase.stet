// The drawing of the suitcase with its lid up.
import ../rules/household { Household }
import ../rules/names { Sex }
import ../rules/story

pub view OpenSuitcase(family: Household) {
  <svg
    viewBox="0 0 600 460"
    role="img"
    aria-label="The open suitcase, with a family photograph, a blanket and a bundle of letters"
  >
    <ellipse cx="300" cy="442" rx="290" ry="14" fill="#3a2410" opacity="0.22"/>
    <Lid family={family}/>
    <path d="M62 266H538L574 366H26z" fill="#2f403c" stroke="#74421e" stroke-width="14"/>
    <Belongings sender={story.letter_writer(family).given}/>
    <path d="M19 362H581v58a20 20 0 0 1-20 20H39a20 20 0 0 1-20-20z" fill="#8a5128"/>
    <path d="M110 362v78M490 362v78" stroke="#4c2911" stroke-width="32"/>
    <path d="M240 386C240 434 360 434 360 386" fill="none" stroke="#42230e" stroke-width="15"/>
    <path d="M226 384h28M346 384h28" stroke="#dbb867" stroke-width="15"/>
  </svg>
}

// Inside the lid is the whole surname, as it was before any clerk copied it.
view Lid(family: Household) {
  cast = family.cast

  <defs>
    <pattern id="lining" width="16" height="16" patternUnits="userSpaceOnUse">
      <rect width="16" height="16" fill="#56706a"/>
      <path d="M8 4l3 4-3 4-3-4z" fill="#7d948a"/>
    </pattern>
  </defs>
  <g class="lid">
    <rect x="54" y="6" width="492" height="262" rx="28" fill="#74421e"/>
    <rect x="70" y="22" width="460" height="230" rx="12" fill="url(#lining)"/>
    <g transform="translate(195 136) rotate(-5)"><Photograph family={family}/></g>
    <rect x="322" y="100" width="190" height="72" rx="3" fill="#f3e6c4"/>
    <path d="M327 105h180v62H327z" fill="none" stroke="#a8352a" stroke-dasharray="4 3"/>
    <text x="417" y="129" font-size="18">{cast.elder.given}</text>
    <text x="417" y="155" font-size="25">{names.capitalized(cast.elder.surname.original())}</text>
  </g>
}

view Belongings(sender: Str) {
  <path d="M84 282H250l-4 86H56z" fill="#963f34" stroke="#963f34" stroke-width="10"/>
  <path d="M73 300H254M62 336H252M120 277l-20 90M170 277l-12 90M220 277l-6 90" class="plaid"/>
  <g transform="translate(308 322) rotate(7)">
    <rect x="-32" y="-44" width="64" height="92" rx="10" fill="#c49e66"/>
    <path d="M0-44v92M-32-4h64M0-4c-26-26-26 6 0 0 26-26 26 6 0 0" class="twine"/>
  </g>
  <g transform="translate(446 318)">
    for angle in [9, 3, -4] {
      <path d="M-74-38H74v80H-74z" fill="#f3e6c4" stroke="#b39b68" transform="rotate({angle})"/>
    }
    <path d="M-52-36l6 82" stroke="#2b4c8c" stroke-width="9"/>
    <text x="14" y="8" font-size="18" transform="rotate(-4)">"from {sender}"</text>
  </g>
}

// The heir as a child, between their parents.
view Photograph(family: Household) {
  cast = family.cast
  parent = cast.get(family.life.parent)

  <rect class="print" x="-100" y="-98" width="200" height="196" fill="#f7efdb"/>
  <rect x="-90" y="-88" width="180" height="156" fill="#b99c70"/>
  <ellipse cy="-10" rx="84" ry="72" fill="#d6bf95"/>
  <g transform="translate(-38 68)" fill="#4d3822"><Silhouette sex={parent.sex}/></g>
  <g transform="translate(38 68)" fill="#5f472c"><Silhouette sex={cast.spouse.sex}/></g>
  <g transform="translate(0 68) scale(0.56)" fill="#8c6f47"><Silhouette sex={cast.child.sex}/></g>
  <text y="88" font-size="15">"{parent.given}, {cast.child.given}, {cast.spouse.given}"</text>
}

// A head and shoulders that stand on the origin.
view Silhouette(sex: Sex) {
  <ellipse cy="-100" rx="17" ry="21"/>
  if sex == :female {
    <circle cy="-126" r="10"/>
    <ellipse cy="-109" rx="22" ry="15"/>
    <path d="M-6-84v12C-34-66-36-52-38 0H38C36-52 34-66 6-72v-12z"/>
    <path d="M-13-70Q0-52 13-70 0-63-13-70z" fill="#e9dab8"/>
  } else {
    <path d="M-27-110q3-6 10-6c-2-26 36-26 34 0q7 0 10 6z"/>
    <path d="M-8-84v10C-40-68-42-58-44 0H44C42-58 40-68 8-74v-10z"/>
    <path d="M-9-73 0-48 9-73 0-68z" fill="#e9dab8"/>
  }
}
