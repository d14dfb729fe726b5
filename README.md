# The Unclaimed Suitcase

A family-history puzzle. A suitcase has three torn labels and half a surname, and four people say
that it's theirs. Trace its family through the archives of five invented countries, and find the heir.

1. **Request a page** on the map. The labels and the clerks' remarks tell you the town and the year.
   You have ten requests, and seven are enough, or nine in the back room.
2. **Find the family** among its namesakes, by ages, trades and companions.
3. **Choose a name, and pin it** to your chain. The whole entry comes with it, so if a blot leaves one
   line unproven, try a companion's. The last pin is the heir's letter.

There are 260 numbered suitcases, and the browser keeps your progress on each. Pins and hints are
free, but the ending gives a seal each for no wasted request, no refused pin and no hint. An
unproven pin loses no seal, since the namesake may be on a page that you haven't seen. A request is
wasted only if the family isn't on its page and none of the family's remarks gives it, so you may leave
a record out of your chain.

Only two lines with the same given name can be pinned. Any other pair can be compared at no cost, and
the page then says either that the chain has no line for the new name, or to choose two lines with one
name. Being named as a companion isn't having a line. Letters says to trace the family first, until the
chain has a line with the claimants' given name.

All of a browser's tabs show the same suitcase. Taking down another clears a half-filled request slip,
and a hint goes as soon as the game changes.

On the shelves and in their key, a begun suitcase has a bookmark and a returned one has a tick, so
neither depends on its color.

A move that's two seconds old outlasts a crash of the browser, and comes back a moment after the page
reopens. For that, saves are kept in Stet's storage area `:unsent`. Earlier releases kept them in
`:local`. Such a text is read until the next move carries its games over, and is left as it was.

While any move isn't saved, as when storage is full or blocked, a message says so above every screen,
and in the comparison, Help and the shelves. It can't be dismissed. Each later move tries to save them
all, and the message goes once one has. If another tab saves first, this tab's moves stay unsaved,
with the message, since saving them would erase that tab's. If the browser takes a save but the disk
has no room for its copy, the message says that a crash may lose the moves.

If something saved can't be read, the page says so until anything is next saved. A bad game is set
aside alone, and its suitcase is unbegun and is named in the message. A bad number on the desk opens
No. 1. If the text isn't JSON at all, every suitcase is unbegun.

It's written in Stet, whose pages are experimental. It has been tried only in Chromium.

    stet run --watch    # serves the page, and prints its address
    stet test           # needs Node 22.15 or later, and Chromium
    stet test --scripts # also runs test/, which kills a browser and forces its colors
    slow/crash.sh       # the crash test at six seconds a move
    stet prove
    stet release        # writes the site to site/dist

## The pencil

Where a blot hides an age or a trade in a pinned record, and another record in the chain gives it for
the same person, it's pencilled in grey beside the blot: on the page, on the board and in the
comparison. An age is worked out for the blotted line's own year. A screen reader hears "blotted out,
pencilled hatter". On a phone the blot is drawn smaller, and a mark with no room beside it goes under it.

- **Any record in the chain may give it,** earlier or later, including the suitcase and the heir's
  letter. Being named as a companion gives nothing. Other blots stay bare, as do all those in records
  that aren't pinned, and a child's dash for a trade isn't a blot.
- **Marks follow from the chain,** and aren't saved. They use no request, and aren't hints.
- **In a comparison, a mark counts as if the clerk had written it.** It's among the reasons, it lowers
  the count of namesakes, and it gets a pin refused if the new line differs, which loses the seal.
- **But no pin rests on a mark.** One that would hold only because of it is unproven, and the page says
  why. So the thread on the board lists only what the two records share in ink.
- **A verdict's reasons go by the marks that were there before the pin,** though a pin that holds may
  add one to either line at once.

## The back room

Nos. 201 to 260 are harder. They're open from the start, on the shelves, and are saved, judged and set
aside like the others. The ending of Nos. 1 to 200 offers "Try the back room", which takes down the
lowest number there that hasn't been returned. "Take down the next suitcase" stays in its own room.

- **Three lives,** with twenty families each, mixed along the shelves. Each has three moves and seven
  records, and strangers live all three.
  - The late wedding, as in No. 201: the owner marries in the second country, and nobody dies.
  - The sibling's line, as in No. 202: the sibling marries, and the owner dies unmarried in the first
    country. The heir is the sibling's child, and inherits the sibling's spelling.
  - The early wedding, as in No. 203, which is the life of all the first 200.
- **Two of the family's remarks are vague,** and give two years running, such as "2 or 3 years later".
  One is true, and it's the earlier about half the time. The other year's page has a namesake of whoever
  heads the family's next entry, whose age or trade is at odds with the earlier records. Neither page
  counts as wasted, so nine requests are enough for all three seals. A hint names the true page. About
  a third of the strangers' remarks are vague too.
- **No letter stands out.** On each of surname (however it's spelled), age, trade and spouse's name,
  the four letters all agree or split two and two. No two agree on all four.

## Other rules and limits

- **Shortcuts are allowed.** Any sound link counts, so a player who guesses the towns and years can win
  any case from two or three pages. In 51 cases, such as No. 3, a shortcut can lead to a remark that
  goes by an age which only a skipped record shows.
- **Two spellings of one surname never get a pin refused,** though no clerk changes one back. The
  reasons tick them only if some run of clerks turns the earlier record's into the later one's, or
  either into the other within one year. Otherwise they get a dash. So in No. 2, a rival who signs
  Yelshauk, when the heir was already Yelshouc, gets a dash and is unproven. She still counts as a
  namesake, and no stranger is accepted because of that.
- **Screens from a width of 320 up** show every ledger with no sideways scrolling. A name takes two
  rows where it has to. A comparison gives each line's source, and opens on the two lines, so on a very
  short screen the pin is below them.
- **An edited save may gain a seal,** by hiding a wasted page, a refused pin or a hint. It may also
  make "Take down the next suitcase" or "Try the back room" pass over one that wasn't won.
- **Two tabs that save in the same instant may lose a move,** with no message, since the browser has
  no lock on this storage.
- **A tab that's still running an earlier release** saves in the old place. Once this release has
  saved, it doesn't see that tab's moves.
- **A hint may be lost** if it's taken just as another tab changes the suitcase. It still costs the
  old suitcase its seal.

## The rules, and how they're kept

The proofs are about the rules alone. None covers what the page draws, or says that the code can't
panic or loop. Below, a *line* is one person in one record, a *link* is a pin between two lines, and to
*deal* a case is to make it from its number.

**Every record comes from one consistent population.**
- Proved: each name, birth year, trade and companion that's taken from a record is true of its
  person. Nobody is in two towns in a year, is entered before they're born, or marries under age. A
  household may first turn up in any town, but after that it reaches another country only by its port.
  A page has all the entries of its town and year, and no others. A household's entries follow one of
  the three lives, with none skipped, though they may begin or end partway. A whole life has seven
  records and three moves.
- A remark gives the year of the household's next entry. Proved: it has the true year of the entry that
  was found for it. A vague one also has the year before or after, and each year is still to come and
  within the books. Finding the next entry, and wording the remark, are only tested.
- Only tested: that a line gives every detail that isn't blotted, that a page lists each entry once and
  by date, and the ledger's words for people, such as "sister" and "groom".

**Spellings change only by the listed clerks' habits.** A clerk copies a surname from its bearer's
last papers, so changes add up, and a child inherits those of the parent who has the family's name.
Given names never change, and nor does marriage change a surname.
- Proved: every surname in the books is what that page's clerk makes of the spelling before. A letter
  is signed as the last clerk left the name, and the tag has the first half of the original.
- Proved: the reasons tick two whole names exactly when they have one given name and one surname, and
  some run of clerks turns the earlier spelling into the later, or either way round within a year.
- Only tested: that the Clerks screen lists those same habits, and the reasons' wording. Also, for
  everyone in all 260 cases, that any two lines about one person get the tick.

**A link is accepted only when its records share enough details to exclude every namesake.**
- Proved: a link is sound, and so can be accepted, exactly when the facts that both lines give in ink
  fit nobody else in the population, on any page. Two different people are never linked, and a pin
  between two lines about one person is never refused, though it may be unproven.
- Proved: a line's facts are just those that can be read from its given name, spelling, age, trade and
  companions. A spelling tells only which surname it is. No run of clerks spells two surnames alike, or
  makes a name begin with a half surname that isn't its own. That rests on a list of all possible
  spellings, which every build checks, so a new name or habit that broke it would stop the build. (Each
  half does belong to two look-alike surnames, and a verdict allows for both.)
- Proved: every link in a chain is sound, starts from the chain as it then was, and ends on a letter
  or on a page that the player holds. No stranger's record gets in, and nobody wins without a page.
- Only tested: which kinds of detail count as a contradiction, the number of namesakes in a verdict,
  and the sentences that explain it.

**A pencil mark is true of its person, and tells nothing that the chain doesn't.**
- Proved: a mark is true of its person, and a record in the chain gives it in ink for that same person.
  Only a blotted detail of a pinned record gets one, and each does if the chain gives it.
- Proved: a mark neither makes a pin hold nor stops one, and never gets the right person refused. A
  pin is refused exactly when its two lines contradict each other, in ink or in pencil.
- Only tested, in all 260 cases: that the marks are taken from the player's own chain, and that a
  player could work them out from the given names on the board. Also that a mark gets the same reasons
  and count of namesakes as ink, except where the pin would rest on it.

**Two different given names are never judged.**
- Proved: such a pair gets no verdict and costs no seal. No sound link is such a pair. Any other pair
  that leads from an unfinished chain to a new record that the player holds gets the usual verdict.
- Proved: a given name counts as new to the chain exactly when no pinned record has a line for it.
- Only tested: that no pair of lines on the family's next record costs a seal, in all 260 cases, and
  what the comparison and Letters say. The comparison's words are chosen from the chain and the two
  given names alone, so they can't tell whether the entry is the family's.

**The true chain always fits within the allowance.**
- Checked on every deal: a case is played through under the ordinary rules, and is dealt again unless
  that wins and the heir's letter is among the claimants'. It's proved that every case has passed this
  check, that no game has more pages than the allowance, and that a page that's already held is free.
- Only tested: that dealing ends, and that a player who goes only by the clues wins in seven requests
  with no guess. In the back room that player wins within nine, with all three seals, whichever year
  they try first. Both are tested for all 260 cases.

**Neither year of a vague remark is wasted.**
- Proved: "No request wasted" is earned exactly when each page that was requested has the family, or
  is the other page of one of its vague remarks. So either year of such a remark is safe to request,
  in the right town.
- Only tested, in all sixty: that just two of the family's remarks are vague, how often the earlier
  year is true, that the other page has a namesake whom the earlier records rule out, and the share of
  each life and of vague remarks among the families and the strangers.

**No letter stands out in the back room.**
- Checked on every deal, and tested again in all sixty, along with only the heir's being pinned.
- Proved: letters that pass the check have one given name, and no two agree on all of surname, age,
  trade and spouse's name. On each of those, every letter agrees with equally many others. Telling
  whether two letters agree on a detail is only tested.

**A number always means the same case.** A save holds only that number and the player's moves.
- Only tested: all 260 cases match site/src/rules/catalog.txt, which has a checksum of each one's
  people, entries, vague years and letters. Don't rewrite that file to get a change through, since
  players would lose their chains. Another checksum keeps the words of the first 200's remarks, labels
  and stories. Those tests run natively, and page tests open won games from both rooms in JavaScript.
  To check them all there, run `stet test --js site/src/rules/catalog.tests`.

**A save is judged, by playing its moves again.** A move that the rules refuse is dropped, with no
message. A seal that the save has lost stays lost.
- Proved: a resumed game keeps the rules for chains and requests, and has no page or link that wasn't
  in the save. A game that was played by the rules comes back unchanged.
- Only tested: writing and reading the JSON, including a save from the first release, and that the page
  resumes each save in its own case. The shelves open on what the saves say, and then check each win in
  turn, since that takes a deal.

**The page is never silent about a save that has failed, and a crash undoes no move that's two seconds
old.**
- Only tested: the message, for each kind of move, on every screen and with a second tab, and that old
  saves carry over. A script kills Chromium after each kind of move, and another part of it leaves no
  room on the disk.
- Stet doesn't say whether its copy reached the disk. So the page goes by a trial file of the same
  size, which it writes and removes after each save.

**A game that can be read is never lost because another can't be.** The old text is copied to
`progress.unread` (or `progress.unread.2`, and so on) before anything is saved over it. While there's no
room for the copy, play goes on unsaved. An earlier release's text is never saved over, and so isn't
copied. If a text has two good games for one suitcase, the later is kept.
A text that isn't JSON, such as one that's cut short, is copied too, but none of its games is read.
- Proved: once a damaged text has been split into its games, each suitcase that has a good one keeps
  one of its own.
- Only tested: that splitting, the message, the copy, and that the page saves the good games again,
  even from a tab that hadn't heard of the damage.

**Hints and the ending suit any chain,** even one that skips records or was pinned out of order. A hint
follows the family's life from the latest record, takes a shortcut if the requests that are left need
one, and says so if the game can't be won.
- Proved: the link that's chosen for a hint goes from the chain to a new record, which the player holds
  or can still request.
- Only tested, for every set of records that a chain can have in all 260 cases: that doing what a hint
  says adds a link, that with up to three requests left the hints win whenever anyone could, and that
  only a wrong page loses "No request wasted". Each case's story is compared with its records.

Page tests play suitcase No. 1 to its end, with mistakes, hints, shortcuts, reloads and a second tab,
and check each screen on a phone's width. They also play Nos. 201 to 203, and read back the pencil
marks, with their labels and their room on a phone. A ledger has room for 25 lines, and a test chooses
each line of the longest page in any case, which has 18. They measure six families' ledgers at five
widths from 320 up, and comparisons on phones held either way. A script compares pictures of the
shelves with no color, with forced colors on and off.

## The code

- site/src/rules/ has the rules, with no state or views. Start at household, records, evidence and
  inquiry. pencil has the marks. deal makes a case, with lives, namesakes, claimants, vagueness and
  crowd. readings is only for the proofs.
- site/src/desk.stet has the state, and site/src/views/ has the views, each with its styles.
- test/ has the scripts that need a real Chromium, which test/lib/chromium.mjs drives.

Of Stet's parts, the page uses the look, tabs, dialog, icons, data_table (the ledgers and the clerks)
and zoomable (the chart). It leaves these:
- sortable, since the chain's order is the family's own, and isn't the player's to change
- panes, since the board has to go below the folder on a narrow screen, and needs no resizing
- toasts, since a verdict has to stay beside its two records for as long as it's being read, and a
  message about a save has to stay until one works, without covering a phone's controls
- tabs on the shelves, since both rooms are meant to be in view at once
- tooltips and menus, since every control shows its label, and the short lists are plain selects
