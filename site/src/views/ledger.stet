// One page of a book.
import extra/data_table
import ../desk
import ../rules/atlas { Page }
import ../rules/clerks
import ../rules/leads
import ../rules/population { Mention }
import ./details { AgeOf, Habits, Name, TradeOf }
import ./wording

fn column(field: Str, label: Str, cell_class: HtmlName? = none) -> data_table.Column {
  data_table.column(field, label, cell_class: cell_class, has_data: false)
}

pub view Ledger(page: Page) {
  live mentions = desk.puzzle.people.entries_on(page).flat_map(entry => entry.mentions())
  live columns = [
    column("date", "Date", cell_class: "wide-only"),
    column("name", "Name"),
    column("standing", "As"),
    column("age", "Age"),
    column("trade", "Trade"),
    column("remarks", "Remarks", cell_class: "wide-only"),
  ]
  live table = data_table.table(@mentions, it => "{it.record.household} {it.role.name}", @columns)

  clerk = clerks.clerk_of(page.town)

  <article class="ledger {page.town.book.name}">
    <header>
      <hgroup>
        <p class="kicker">
          "{page.town.book.title} · {page.town.house} · {page.town.country.title}"
        </p>
        <h2>{page.title()}</h2>
      </hgroup>
      <p class="clerk">"In the hand of {clerk.name}, "<br/>"who writes "<Habits clerk={clerk}/></p>
    </header>
    <data_table.Table table={@table} label={page.title()} cards={false} class="lines">
      view row(_, row) { <LedgerLine mention={row.record}/> }
    </data_table.Table>
  </article>
}

// The date and the remark belong to a whole entry, so they span its lines. A phone has no room for
// that, and gets the remark in a row below them.
view LedgerLine(mention: Mention) {
  record = mention.record
  line = desk.puzzle.people.line(mention) else return
  stop = desk.puzzle.people.stop(record) else return
  home = desk.puzzle.people.households[record.household]
  party = record.mentions()
  is_first = mention == party[0]

  <tr class="line" class.first={is_first} class.pinned={desk.game.is_pinned(record)}>
    if is_first {
      <td class="date wide-only" rowspan={party.size}>{wording.date(stop.day)}</td>
    }
    <td class="name"><Name mention={mention} line={line}/></td>
    <td class="standing">{wording.standing(home.cast, stop.stage, mention.role)}</td>
    <td class="age"><AgeOf line={line}/></td>
    <td class="trade"><TradeOf line={line}/></td>
    if is_first {
      <td class="remark wide-only" rowspan={party.size}>{leads.remark(home, stop)}</td>
    }
  </tr>
  if mention == party.last() {
    <tr class="narrow-only"><td class="remark" colspan="4">{leads.remark(home, stop)}</td></tr>
  }
}
