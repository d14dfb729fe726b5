import ../rules/atlas { Country }

table field_color(country: Country) -> Literal {
  :norvane  => "#2b4c8c"
  :estravia => "#a8352a"
  :quillon  => "#2f7048"
  :lorrisse => "#63407f"
  :tamora   => "#e2b03f"
}

// A country's flag, 30 by 20, centered on the origin.
pub view Flag(country: Country) {
  <g class="flag" role="img" aria-label="Flag with {country.flag}" fill="#fbf5e4">
    <rect
      x="-15"
      y="-10"
      width="30"
      height="20"
      fill={field_color(country)}
      stroke="#2c2219"
      stroke-width="0.5"
    />
    match country {
      :norvane => <path d="M0-7.5 1.8-2.2H7.4L2.9 1.1 4.6 6.5 0 3.2-4.6 6.5-2.9 1.1-7.4-2.2H-1.8z"/>
      :estravia => <path d="M0-7.5 8 0 0 7.5-8 0z" fill="#efc65a"/>
      :quillon => <path d="M-15-2H-2v-8h4v8H15v4H2v8h-4V2H-15z"/>
      :lorrisse => <path d="M4-6A7 7 0 1 0 4 6 6.2 6.2 0 0 1 4-6z"/>
      :tamora => {
        <circle r="4" fill="#a8352a"/>
        <circle r="6.5" fill="none" stroke="#a8352a" stroke-width="3" stroke-dasharray="1.2 2.2"/>
      }
    }
  </g>
}
