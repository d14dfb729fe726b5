// One page of a book.
import extra/data_table
import ../desk
import ../rules/atlas { Page }
import ../rules/clerks
import ../rules/leads
import ../rules/population { Mention }
import ./details { AgeOf, Habits, Name, TradeOf }
import ./wording

const headings: List<Text> = ["Date", "Name", "As", "Age", "Trade", "Remarks"]

pub view Ledger(page: Page) {
  live mentions = desk.puzzle.people.entries_on(page).flat_map(entry => entry.mentions())
  live columns = headings.map(heading => data_table.column(heading, heading, has_data: false))
  live table = data_table.table(@mentions, it => "{it.record.household} {it.role.name}", @columns)

  clerk = clerks.clerk_of(page.town)

  <article class="ledger {page.town.book.name}">
    <header>
      <hgroup>
        <p class="kicker">
          "{page.town.book.title} · {page.town.house} · {page.town.country.title}"
        </p>
        <h2>{page.title()}</h2>
      </hgroup>
      <p class="clerk">"In the hand of {clerk.name}, "<br/>"who writes "<Habits clerk={clerk}/></p>
    </header>
    <data_table.Table table={@table} label={page.title()} cards={false} class="lines">
      view row(_, row) { <LedgerLine mention={row.record}/> }
    </data_table.Table>
  </article>
}

// The date and the remark belong to a whole entry, so they span its lines. A phone has no room for
// that, and gets the remark in a row below them.
view LedgerLine(mention: Mention) {
  record = mention.record
  line = desk.game.line(mention) else return
  stop = desk.puzzle.people.stop(record) else return
  home = desk.puzzle.people.households[record.household]
  party = record.mentions()
  is_first = mention == party[0]

  <tr class="line" class.first={is_first} class.pinned={desk.game.is_pinned(record)}>
    if is_first {
      <td class="date" rowspan={party.size}>{wording.date(stop.day)}</td>
    }
    <td class="name"><Name mention={mention} line={line}/></td>
    <td class="standing">{wording.standing(home.cast, stop.stage, mention.role)}</td>
    <td class="age"><AgeOf line={line}/></td>
    <td class="trade"><TradeOf line={line}/></td>
    if is_first {
      <td class="remark" rowspan={party.size}>{leads.remark(home, stop)}</td>
    }
  </tr>
  if mention == party.last() {
    <tr class="footnote"><td class="remark" colspan="4">{leads.remark(home, stop)}</td></tr>
  }
}
