# The Unclaimed Suitcase

A family-history puzzle. A suitcase has three torn labels and half a surname, and four people say
that it's theirs. Trace its family through the archives of five invented countries, and find the heir.

1. **Request a page** on the map. The labels and the clerks' remarks tell you the town and the year.
   You have ten requests, and seven are enough.
2. **Find the family** among its namesakes, by ages, trades and companions.
3. **Choose a name, and pin it** to your chain. The whole entry comes with it, so if a blot leaves one
   line unproven, try a companion's. The last pin is the heir's letter.

There are 200 numbered suitcases, and the browser keeps your progress on each. Pins and hints are
free, but the ending gives a seal each for no wasted request, no refused pin and no hint. An
unproven pin loses no seal, since the namesake may be on a page that you haven't seen.

It's written in Stet, whose pages are experimental. It has been tried only in Chromium.

    stet run --watch    # serves the page, and prints its address
    stet test           # needs Node 22.15 or later, and Chromium
    stet prove
    stet release        # writes the site to site/dist

## The rules, and how they're kept

**Every record comes from one consistent population.**
- Proved: each name, birth year, trade and companion that's taken from a record is true of its
  person. Nobody is in two towns in a year, is entered before they're born, or reaches another country
  except by its port. The year behind a remark is that of the household's next entry.
- Only tested: which entries a page has, the remarks' wording, and that nobody marries under age.

**Spellings change only by the listed clerks' habits.** A clerk copies a surname from its bearer's
last papers, so changes add up, and a child inherits them. Given names never change, and nor does
marriage change a surname.
- Only tested: every surname in the books of all 200 cases is what that page's clerk makes of the
  spelling before. No run of clerks spells two different surnames alike.

**A link is accepted only when its records share enough details to exclude every namesake.**
- Proved: a link is judged sound exactly when the facts that both lines give fit nobody else in the
  population, on any page. Two different people are never linked, and no stranger's record or letter
  gets into the chain. Two lines about one person are never said to contradict each other.
- Only tested: that the facts taken from a line are just those that the player can read in it, and
  the sentences that explain a verdict.

**The true chain always fits within the allowance.**
- Checked on every deal: a case is played through under the ordinary rules, and is dealt again unless
  that wins. It's proved that no case gets past this check, that no game has more pages than the
  allowance, and that a page that's already held is free.
- Only tested: that dealing ends, and that a player who goes only by the clues wins in seven requests
  with no guess. Both are tested for all 200 cases.

Nothing that the page draws is proved. Page tests play suitcase No. 1 to its end, with mistakes,
hints, reloads and a second tab, and check each screen on a phone's width.

A save holds a case's number and the player's moves, so a change to how cases are dealt changes the
families under games that are in progress.

## The code

- site/src/rules/ has the rules, with no state or views. Start at household, records, evidence and
  inquiry. deal makes a case, with lives, namesakes and crowd.
- site/src/desk.stet has the state, and site/src/views/ has the views, each with its styles.

Of Stet's parts, the page uses the look, tabs, dialog, icons, data_table (the ledgers and the clerks)
and zoomable (the chart). It leaves these:
- sortable, since the chain's order is the family's own, and isn't the player's to change
- panes, since the board has to go below the folder on a narrow screen, and needs no resizing
- toasts, since a verdict has to stay beside its two records for as long as it's being read
- tooltips and menus, since every control shows its label, and the short lists are plain selects
