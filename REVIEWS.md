# Reviews

## 2027-01-08, after the pencil (4bce077)

**No bug found.**

### What was tried

- **The rules, in all 260 cases.** Each line of the finished chain was compared with every line of that
  given name in the archives, about a million pairs. No stranger was accepted, and the reasons showed a
  difference exactly when the pin was refused. No remark or age was absurd.
- **The built page in Chromium, in all 260.** Each won game opens with three seals, and all 519 pencil
  marks agree with the other cards on the board. The family's seven pages were measured at widths of
  360 and 660. No mark leaves its cell or card, and the window never scrolls sideways. At 360, eight
  ledgers are up to 6 pixels too wide for their frame. The worst, No. 140's Fontaube, 1888, loses no
  writing.
- **Doing things twice.** A double click on a request or on Shelves, and a held Enter on a name, cost
  nothing. At seven or more window sizes, a second click on Help, on starting again or on "Return the
  suitcase" can't land on the hint, the confirmation or the next suitcase.
- **Saves.** Starting again in a second tab during a comparison, full storage (the page warns), a text
  cut short, two damaged texts in turn, one game saved twice, an edited link, and 260 wins at once.
- **Other input.** Odd years on the slip, odd text for the clerks, and 4,200 random clicks with reloads
  in six cases.

### For the owner to decide

README.md names the first four. Each was seen, and could hurt a player.

1. **A pencil mark can refuse a pin, but can't make one hold.** In No. 1, pin the first two records,
   request Montaubry, 1890, and compare the family's Bruno with Bruno in Fontaube, 1886. All four
   reasons agree, including "Both are hatters", and the stamp is Unproven. The ticket says that a mark
   "counts as if the clerk had written it", and in ink this pin would hold. README.md keeps SPEC.md's
   rule over the ticket's, and asks you which you want.
2. **A shortcut can leave a remark that can't be worked out.** In No. 3, pin the first four records,
   skip Dunmarrow, and pin Gullwick, 1899 by Una. The lead is "when Nils was 22", but his age is
   blotted, and nothing in the chain gives it, so there's no pencil mark. The player has to go back
   for the skipped page, guess or take a hint, and the page doesn't say so. README.md counts 51 such
   cases.
3. **A save that's cut short loses every game.** With No. 1 won and No. 2 begun, take the last
   character off `progress`. The page says that something couldn't be read, and opens No. 1 unbegun.
   The text is copied to `progress.unread`, but nothing on the page brings it back.
4. **The reasons vouch for a spelling that no clerk could have made.** In No. 2, pin all seven records,
   and pin the letter signed Hanna Yelshauk. The page says "Yelshouc and Yelshauk are one name, by the
   clerks' habits", though no habit turns ou back into au. The pin is Unproven, so no stranger wins,
   but a player who rightly ruled her out by the spelling is told that it agrees.
5. **Two tabs that save in the same instant can lose a move.** A script sent a different request from
   each, and only one was kept, with no message. The lost one cost no request. The browser has no lock
   on this storage, and a player is unlikely to be quick enough.

## 2027-01-08, a second look (783fd58)

**No bug found.** This review kept to what the one above didn't try.

### What was tried

- **All 260 cases played through the built page, in one tab.** Each began with none, or three to seven,
  random requests, and then did just what each hint said. Every one reached the right heir, with no pin
  refused, and the ending's buttons led through both rooms in order. No ledger had letters that its clerk
  always replaces, and the writing on the tag, the labels and the lid fitted. The heap stayed under 8 MB.
- **The release.** `stet release` passes, and No. 1 can be won in site/dist.
- **Keyboard and touch.** Tab reaches the controls of all five screens, and the focus comes back from the
  dialogs. Each town's marker, name and house choose that town, at six sizes. A double tap on a stranger
  doesn't pin them, and a swipe over the chart scrolls the page.
- **The browser.** Blocked storage, storage that fills and is then freed, storage cleared from another
  tab, a frozen tab, Back to a page that had gone stale, quitting, a crash, and twelve odd saved texts.
- **Other screens.** Dark mode, high contrast, widths from 320 to 1089, a phone on its side, and a
  processor slowed six times, where no step took over 0.6 seconds.

### For the owner to decide

Each was seen, and README.md names none of them. The five above still stand.

1. **A browser crash can undo the latest moves, even a win.** Win No. 1 at about six seconds a move,
   wait ten seconds, and kill Chromium. It reopened with five requests left and four links to go, and no
   message. Quitting normally lost nothing. `stet doc PAGES.saving` gives this as a limit of the storage
   that the page uses.
2. **A dismissed warning about saving doesn't come back.** With storage full, request a page, dismiss
   "Your changes couldn't be saved on this device", and request another. There's no second warning, and
   a reload loses both pages.
3. **In high contrast, the shelves don't show progress.** With forced colors on, win No. 1, begin No. 2
   and take down No. 4. Nos. 1 to 3 look alike, as do the three entries in the key. A screen reader's
   labels are still right.
4. **Small screens hide some details until they're scrolled to.** At 844 by 390, the comparison opens
   with "Pin them together" in view, and both names and ages above the top. At a width of 320, pin
   No. 140's first five records: Fontaube, 1888 becomes 46 pixels too wide, which cuts its trades in half.
