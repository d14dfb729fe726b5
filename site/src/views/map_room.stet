// Where the player chooses a town and a year, and spends a request on them.
import extra/zoomable { Zoomable }
import ../desk
import ../moves
import ../rules/atlas { Country, Page, Town, Year }
import ../rules/leads { Landmark }
import ./chart { Chart, Legend }
import ./lead { Lead }

// These are outside the view, so that a half-filled slip outlasts a look at another screen.
var town: Town? = none
var typed_year = ""

live year: Year? = Year.of(@typed_year.trim().to_int() else 0)

live wanted: Page? = if (@town, @year) is (some(town), some(year)) {
  Page { town, year }
} else {
  none
}

live is_held = desk.game.pages.any(page => page == @wanted)
live can_spend = desk.game.requests_left() > 0 and not desk.game.is_solved()
live can_send = @wanted is not none and (@is_held or @can_spend)

fn clear_slip() { (@town, @typed_year) = (none, "") }

// A slip is for one suitcase, and any tab can take down another.
task clear_old_slip {
  restart on desk.number

  clear_slip()
}

fn send_slip() {
  page = @wanted else return
  if not @can_send { return }
  moves.request(page)
  clear_slip()
}

pub view MapRoom() {
  <div class="map-room">
    <div class="frame">
      <Zoomable label="Chart" most={3.0}>
        <Chart route={desk.route} can_choose chosen={@town} on.choose={@town = value}/>
      </Zoomable>
      <Legend/>
    </div>
    <div class="side"><Lead/><Slip/></div>
    <Almanac/>
  </div>
}

view Slip() {
  <form class="slip" on.submit={send_slip()}>
    <h2 class="kicker">"Request slip"</h2>
    <label>
      "Town"
      <select value={@town?.name else ""} on.change={@town = Town.from_name(value)}>
        <option value="">"Choose a town"</option>
        for country in Country.all {
          <optgroup label={country.title}>
            for choice in Town.all if choice.country == country {
              <option value={choice.name}>{choice.title}</option>
            }
          </optgroup>
        }
      </select>
    </label>
    <label>
      "Year"
      <input
        inputmode="numeric"
        autocomplete="off"
        placeholder="{atlas.first_year} to {atlas.last_year}"
        value={edit @typed_year}
      />
    </label>
    <p class="terms" aria-live="polite"><Terms/></p>
    <button class="primary" disabled={not @can_send}>
      if @is_held { "Read it again" } else { "Request this page" }
    </button>
  </form>
}

view Terms() {
  if @is_held {
    "You already have this page, so it's free."
  } else if desk.game.is_solved() {
    "This case is closed."
  } else if not @can_spend {
    "You have no requests left."
  } else if @year is none and not @typed_year.is_blank() {
    "The books run from {atlas.first_year} to {atlas.last_year}."
  } else if @town is some(town) {
    "{town.book.title}, kept at {town.house}."
  } else {
    "Each town keeps one book. Ports list those who land."
  }
}

view Almanac() {
  <section class="almanac">
    <h2 class="kicker">"Almanac of memorable years"</h2>
    <ol>
      for landmark in Landmark.all { <li><b>"{landmark.year}"</b>" {landmark.title}"</li> }
    </ol>
  </section>
}
