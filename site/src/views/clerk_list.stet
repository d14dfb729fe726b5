// Every clerk's habits, with a way to try them on a name.
import fields
import extra/data_table
import ../rules/atlas { Town }
import ../rules/clerks { clerk_of }
import ../rules/names
import ./details { Habits }

// A column is sorted by its field, so each has a field with the words that it shows.
data Post { town: Town, place: Text, country: Text, clerk: Text }

Post is fields.Fields

const posts: List<Post> = Town.all.map(town => {
  Post { town, place: town.title, country: town.country.title, clerk: clerk_of(town).name }
})

var trial = "Weisskauff"

pub view ClerkList() {
  live columns = [
    data_table.column("place", "Town"),
    data_table.column("country", "Country", cell_class: "wide-only"),
    data_table.column("clerk", "Clerk"),
    data_table.column("habits", "Always writes", has_data: false),
    data_table.column("trial", "Would copy it as", has_data: false),
  ]
  live table = data_table.table(posts, post => post.town.name, @columns)

  <header>
    <hgroup>
      <h2>"The clerks and their habits"</h2>
      <p>
        "A clerk copies a surname from its bearer's last papers, so the changes add up, and children "
        "inherit them. Nothing else ever changes a name, not even marriage."
      </p>
    </hgroup>
    <label>
      "Try a surname"
      <input maxlength="24" autocomplete="off" spellcheck="false" value={edit @trial}/>
    </label>
  </header>
  <data_table.Table table={@table} label="Clerks" class="clerks">
    view cell(post, field) {
      match field {
        "habits" => <span class="habits"><Habits clerk={clerk_of(post.town)}/></span>
        "trial" => <Copied town={post.town}/>
        else => "{@table.cell_text(post, field)}"
      }
    }
  </data_table.Table>
}

view Copied(town: Town) {
  given = @trial.trim().lower_ascii()
  written = clerk_of(town).write(given)

  <span class="copied" class.changed={written != given}>{names.capitalized(written)}</span>
}
