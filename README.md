# The Unclaimed Suitcase

This is a puzzle for people who enjoy family history. A suitcase has three torn labels and half a
surname, and four people say that it's theirs. You trace its family through the archives of five
invented countries, where clerks misspell names and strangers share them, and return it to the heir.

## Run it and play

Run this in the project's folder, and open the address that it prints. It needs Stet, and Node 22.15
or later.

    stet run --watch

The page opens on suitcase No. 1. This is how to make its first pin.

1. **Read the suitcase.** Its owner is Bruno Brann…, a hatter who turned 18 in 1880, and it was a gift
   from Olga. The first label is for a port ending in NCRE, and is stamped 1884.
2. **Request a page.** Choose "Begin the search". The only such port on the map is Belancre, so choose
   that town, type 1884 as the year, and choose "Request this page". You have 9 requests left.
3. **Find the family.** The page has three men of 22 called Bruno Brannowietz. One is a dyer, and one
   travels with Clara. Yours is the hatter who landed with Olga on 25 Aug.
4. **Pin the record.** Choose his name, and then "Pin them together". The stamp says Pinned, and his
   entry joins your chain of evidence.
5. **Choose "Follow the lead".** The clerk's remark is "Went inland to lodge 2 years later." That
   country's boardinghouse is in Fontaube, so the next page to request is Fontaube, 1886.

Go on in the same way, by ages, trades and companions. The last pin is the heir's letter.

## Rules and limits

A *record* is the suitcase, a letter, or one household's entry on a page. A *line* is one person in a
record. Being named as a companion isn't having a line.

### Suitcases, requests and seals

- There are 260 suitcases on the shelves, and a number always means the same case.
- Each allows ten requests. Seven are enough, or nine in the back room. Pins, hints and reading a page
  again are free.
- The ending gives a seal each for no wasted request, no refused pin and no hint. A request is wasted
  only if the family isn't on its page and none of the family's remarks gives it.
- Shortcuts are allowed, so you may leave a record out of your chain, and a player who guesses the
  towns and years can win any case from two or three pages. In 51 cases, such as No. 3, a shortcut can
  lead to a remark that goes by an age which only a skipped record shows.
- Hints and the ending suit any chain, even one that skips records or was pinned out of order. A hint
  follows the family's life from the latest record, takes a shortcut if the requests that are left
  need one, and says so if the game can't be won. It goes as soon as the game changes.

### The archives

- Every record comes from one consistent population. Nobody is in two towns in a year, is entered
  before they're born, or marries under age. A household may first turn up in any town, but after that
  it reaches another country only by its port.
- A whole life has seven records and three moves. A household's entries skip none of them, though they
  may begin or end partway.
- A page has all the entries of its town and year, and no others. The remark beside an entry gives the
  year of that household's next one.

### Spellings

- A surname changes only by the habits on the Clerks screen. Each clerk copies it from its bearer's
  last papers, so changes add up, and a child inherits those of the parent who has the family's name.
  Given names never change, and marriage doesn't change a surname.
- The suitcase's tag has the first half of the original surname, which belongs to two look-alike
  surnames, and a verdict allows for both. A letter is signed as the last clerk left the name.
- Two spellings of one surname never get a pin refused, though no clerk changes one back. The reasons
  tick them if some run of clerks turns the earlier record's into the later one's, or either into
  the other within one year. Otherwise they get a dash. So in No. 2, a rival who signs Yelshauk, when
  the heir was already Yelshouc, gets a dash and is unproven. She still counts as a namesake.

### Pins

- A pin joins a line in your chain to a line in a letter or on a page that you hold. It holds when
  the details that both give in ink fit nobody else in the population, on any page. It's refused if the
  two lines contradict each other. Otherwise it's unproven, which loses no seal, since the namesake may
  be on a page that you haven't seen.
- The whole entry comes with a pin, so if a blot leaves one line unproven, try a companion's.
- Only two lines with the same given name can be pinned. Any other pair can be compared, with no
  verdict and at no cost. The page then says either that the chain has no line for the new name, or to
  choose two lines with one name. Those words depend only on the chain and the two given names, so they
  can't tell you whether the entry is the family's.
- Letters says to trace the family first, until the chain has a line with the claimants' given name.

### The pencil

- Where a blot hides an age or a trade in a pinned record, and any other record in the chain has a line
  that gives it for the same person, it's pencilled in grey beside the blot. That record may be earlier
  or later, and may be the suitcase or the heir's letter. An age is worked out for the blotted line's
  own year.
- Other blots stay bare, as do all those in records that aren't pinned. A child's dash for a trade
  isn't a blot.
- Marks follow from the chain, and aren't saved. They use no request, and aren't hints.
- In a comparison, a mark counts as if the clerk had written it. It's among the reasons, it lowers the
  count of namesakes, and it gets a pin refused if the new line differs.
- But a pin that would hold only because of a mark is unproven, and the page says why. So the thread
  on the board lists only what the two records share in ink.
- A verdict's reasons go by the marks that were there before the pin, though a pin that holds may add
  one to either line at once.
- A mark shows on the page, on the board and in the comparison. A screen reader hears "blotted out,
  pencilled hatter". On a phone the blot is drawn smaller, and a mark with no room beside it goes under
  it.

### The back room

Nos. 201 to 260 are harder. They're open from the start, and all the other rules apply to them too.
The ending of Nos. 1 to 200 offers "Try the back room", which takes down the lowest number there that
hasn't been returned. "Take down the next suitcase" stays in its own room.

- There are three lives, with twenty families each, mixed along the shelves. Strangers live all three.
  - In the late wedding, as in No. 201, the owner marries in the second country, and nobody dies.
  - In the sibling's line, as in No. 202, the sibling marries, and the owner dies unmarried in the first
    country. The heir is the sibling's child.
  - The early wedding, as in No. 203, is the life of all the first 200.
- Two of the family's remarks are vague, and give two years running, such as "2 or 3 years later". One
  is true, and it's the earlier about half the time. The other year's page has a namesake of whoever
  heads the family's next entry, whose age or trade is at odds with the earlier records. Neither page
  counts as wasted, and a hint names the true one. About a third of the strangers' remarks are vague too.
- No letter stands out. On each of surname (however it's spelled), age, trade and spouse's name, the
  four letters all agree or split two and two. No two agree on all four.

### Saving

The browser keeps the number on the desk, and your moves in each suitcase.

- **A move that's two seconds old outlasts a crash** of the browser, and comes back a moment after the
  page reopens.
- **While any move isn't saved,** as when storage is full or blocked, a message says so above every
  screen, and in the comparison, Help and the shelves. It can't be dismissed. Each later move tries to
  save them all, and the message goes once one has. If the browser takes a save but the disk has no room
  for its copy, the message says that a crash may lose the moves. Stet doesn't report that, so the page
  goes by a trial file of the same size.
- **If something saved can't be read,** the page says so until anything is next saved. A bad game is set
  aside alone, and its suitcase is unbegun and is named in the message. A bad number on the desk opens
  No. 1. If a text has two good games for one suitcase, the later is kept. If it isn't JSON at all, as
  when it's cut short, every suitcase is unbegun.
- **A damaged text is copied** to `progress.unread` (or `progress.unread.2`, and so on) before anything
  is saved over it. While there's no room for the copy, play goes on unsaved.
- **An earlier release's save** is in Stet's storage area `:local`, and today's is in `:unsent`. The old
  one is read until the next move carries its games over. It's never changed, and so isn't copied if
  it's damaged.
- **A save is judged by playing its moves again.** A move that the rules refuse is dropped, with no
  message, and a seal that the save has lost stays lost. The shelves open on what the saves say, and
  then check each win in turn.
- **An edited save may gain a seal,** by hiding a wasted page, a refused pin or a hint. It may also make
  "Take down the next suitcase" or "Try the back room" pass over one that wasn't won.

### Several tabs

- All of a browser's tabs show the same suitcase. Taking down another clears a half-filled request slip.
- Two tabs that save in the same instant may lose a move, with no message, since the browser has no
  lock on this storage.
- If a tab has unsaved moves and another tab saves first, those moves stay unsaved, with the message,
  since saving them would erase the other tab's.
- A tab that's still running an earlier release saves in the old place. Once this release has saved, it
  doesn't see that tab's moves.
- A hint may be lost if it's taken just as another tab changes the suitcase. It still costs the old
  suitcase its seal.

### Screens

- Stet's pages are experimental, and this one has been tried only in Chromium.
- From a width of 320 up, every ledger shows with no sideways scrolling, and a name takes two rows where
  it has to. A ledger has room for 25 lines, and the longest page in any case has 18.
- A comparison gives each line's source, and opens on the two lines, so on a very short screen the pin
  is below them.
- On the shelves and in their key, a begun suitcase has a bookmark and a returned one has a tick, so
  neither depends on its color.

## What is proved, and what is only tested

The proofs are about the rules alone. None covers what the page draws, or says that the code can't
panic or loop. To *deal* a case is to make it from its number.

**Winning.** Every deal checks that the heir is among the claimants, and that playing the true chain
wins. It's proved that every case has passed that check. The limit of ten requests, the free second
reading and the rule for a wasted request are proved. So is that the pin that's chosen for a hint goes
from the chain to a new record, which the player holds or can still request.

It's only tested, in all 260 cases, that dealing ends, that each number keeps its case, and that each
story matches its records. So is that a player who goes by the clues wins in the promised number of
requests, with all three seals in the back room whichever year they try first. Hints and the seal for
waste are tested for every set of records that a chain can have: following a hint adds a pin, and with
up to three requests left the hints win whenever anyone could.

**The archives.** The rules for households, lives and pages are proved, and so is that every detail
that's taken from a record is true of its person. A remark is proved to have the true year of the entry
that was found for it, and a vague one a neighboring year too, each still to come and within the books.

Finding that entry is only tested. So are the wording of remarks and ledgers, that a line gives every
detail that isn't blotted, and that a page lists each entry once and by date.

**Spellings.** How a surname is written in the books, on a letter and on the tag is proved, and so is
exactly when two whole names get the tick. It's proved that no run of clerks spells two surnames alike,
or makes a name begin with a half surname that isn't its own. That rests on a list of all possible
spellings, which every build checks.

It's only tested that the Clerks screen lists the same habits, and that in all 260 cases any two lines
about one person get the tick.

**Pins.** It's proved exactly when a pin holds, going by just the facts that can be read from each line,
where a spelling tells only which surname it is. Two different people are never joined, and the right
person is never refused. Each pin starts from the chain as it then was, no stranger's record gets in,
and nobody wins without a page. The rule for different given names is proved, including whether the
chain has a line for one, and it turns away no pin that would have held.

It's only tested which kinds of detail contradict each other, how many namesakes a verdict counts, and
what the reasons, the comparison and Letters say. So is that no pair of lines on the family's next
record costs a seal, in all 260 cases.

**The pencil.** It's proved which blots get a mark, and that each mark is true of its person and is
given in ink by the chain. It's also proved exactly when a pin is refused, in ink or in pencil, and that
no mark changes whether it holds.

It's only tested, in all 260 cases, that the marks come from the player's own chain, that a player could
work them out from the board, and what they do to the reasons and the count of namesakes.

**The back room.** The rule for the letters is checked on every deal. Letters that pass are proved to
have one given name and no doubles, and on each detail to agree with equally many others.

Telling whether two letters agree on a detail is only tested. So are the lives' shares and the rules
for vague remarks, apart from those proved above, and that only the heir's letter can be pinned, in all
sixty cases.

**Saves.** It's proved that a resumed game keeps the rules for chains and requests, and has no page or
pin that wasn't in the save. A game that was played by the rules comes back unchanged. Once a damaged
text has been split into its games, each suitcase that has a good one keeps one of its own.

All else about saving, tabs and screens is only tested, including that splitting, the JSON, and that
each save is resumed in its own case. Page tests play Nos. 1 and 201 to 203, and measure the screens on
phones. One script kills Chromium after each kind of move and fills its disk, and another compares
colorless pictures of the shelves, with forced colors on and off.

## The code

    stet test           # needs Chromium
    stet test --scripts # also runs the scripts in test/
    slow/crash.sh       # runs the crash test at six seconds a move
    stet prove
    stet release        # writes the site to site/dist

**The rules** are in site/src/rules/, which has no state or views.
- Start at household, records and inquiry, which are a family, what's written about it, and a game.
- A pin goes from inquiry to verdicts, which judges it by evidence (the ink) and pencil (the marks).
  findings gives the reasons, and asks copies what the clerks could make of a spelling. readings is only
  for the proofs.
- deal has each room's recipe for a case, and uses lives, namesakes, claimants, vagueness and crowd.
- save is one game as it's stored, progress is all of them, and salvage reads a damaged text.

**The state** is in site/src/, and the views are in site/src/views/, each with its styles.
- desk has the suitcase and its game, and moves has everything that changes them.
- screens has what the player is looking at, and hand has the line that they've picked up.
- saving has the storage, and its first lines say which save wins. disk_trial writes the trial file.

**The tests** of a rule are beside it, and the page tests are in site/src/.
- The page tests share the steps in playing.tests, and start from the saves in sample_saves.tests.
- site/src/rules/catalog.txt has a checksum of each case's people, entries, vague years and letters.
  Don't rewrite it to get a change through, since players would lose their chains. catalog.tests also
  has a checksum of the words of the first 200's remarks, labels and stories. Those tests run natively,
  and page tests open won games from both rooms in JavaScript. To check every case there, run
  `stet test --js site/src/rules/catalog.tests`.
- test/ has the scripts that need a real Chromium, which test/lib/chromium.mjs drives.

Of Stet's parts, the page uses the look, tabs, dialog, icons, data_table (the ledgers and the clerks)
and zoomable (the chart). It leaves these:
- sortable, since the chain's order is the family's own, and isn't the player's to change
- panes, since the board has to go below the folder on a narrow screen, and needs no resizing
- toasts, since a verdict has to stay beside its two records for as long as it's being read, and a
  message about a save has to stay until one works, without covering a phone's controls
- tabs on the shelves, since both rooms are meant to be in view at once
- tooltips and menus, since every control shows its label, and the short lists are plain selects
