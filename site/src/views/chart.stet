// The chart of the five countries.
import ../rules/atlas { Book, Country, Town }
import ./flag { Flag }
import ./geography

// `route` is drawn in red thread. The towns are buttons if it `can_choose`.
pub view Chart(route: [Town], can_choose: Bool = false, chosen: Town? = none, on.choose: Town) {
  <svg class="chart" viewBox="0 0 800 610" role="group" aria-label="Chart of the Sundered Sea">
    <Sea/>
    for coast in geography.coasts { <path class="shallows" d={coast}/> }
    for country in Country.all { <Land country={country}/> }
    for i in 1..route.size {
      <path class="leg" d={geography.leg_path(route[i - 1], route[i])}/>
    }
    for town in Town.all {
      if can_choose {
        <g
          class="choice"
          role="button"
          tabindex="0"
          aria-label={town.title}
          aria-pressed={chosen == town}
          on.click={on.choose(town)}
          on.keydown.enter={on.choose(town)}
          on.keydown.space.prevent={on.choose(town)}
        >
          <Marker town={town}/>
        </g>
      } else {
        <Marker town={town}/>
      }
    }
  </svg>
}

view Sea() {
  <rect width="800" height="610" fill="#a9c3bb"/>
  <g transform="translate(405 300)" aria-hidden="true">
    for turn in 0..8 {
      <path class="rhumb" d="M-520 0H520" transform="rotate({F64(turn) * 22.5})"/>
    }
    <circle r="30" class="rhumb"/>
    for turn in 0..8 {
      <g
        transform="rotate({turn * 45}) scale({if turn % 2 == 0 { 1.0 } else { 0.6 }})"
        opacity="0.6"
      >
        <path d="M0 0-7-7 0-42z" fill="#f3ead0"/>
        <path d="M0 0 7-7 0-42z" fill="#476b66"/>
      </g>
    }
    <text class="sea-name" y="68">"The Sundered Sea"</text>
  </g>
}

view Land(country: Country) {
  (x, y) = geography.title_place(country)

  <path class="land {country.name}" d={geography.coasts[Int(country)]}/>
  <g transform="translate({x} {y})">
    <g transform="scale(1.15)"><Flag country={country}/></g>
    <text class="country" x="24" y="6">{country.title}</text>
  </g>
}

// An anchor, a house, and two rings.
table emblem(book: Book) -> Literal {
  :passengers => "M0-5V8M-4-2H4M-7 2Q-6 8 0 8T7 2M0-5a2 2 0 1 0-0.1 0"
  :boarders   => "M-8-1 0-8 8-1M-6-2V7H6V-2M-2 7V2H2V7"
  :marriages  => "M-3-5a5 5 0 1 0 0.1 0M3-5a5 5 0 1 0 0.1 0"
}

view Marker(town: Town) {
  (x, y) = geography.place_of(town)

  <g class="marker" transform="translate({x} {y})">
    <rect x="-50" y="-24" width="100" height="68" fill="transparent"/>
    <circle r="14"/>
    <path d={emblem(town.book)}/>
    <text class="town" y="32">{town.title}</text>
    if town.book == :boarders { <text class="house" y="49">{town.house}</text> }
  </g>
}

pub view Legend() {
  <ul class="legend">
    for book in Book.all {
      <li>
        <svg class="marker" viewBox="-11 -11 22 22" aria-hidden="true">
          <path d={emblem(book)}/>
        </svg>
        {book.title}
      </li>
    }
  </ul>
}
