# The Albatross Duet

A musical puzzle in a web page. Two albatrosses remember their dance differently, and you teach them
until their rows of gestures are the same, in as few lessons as you can.

Press **Listen** to hear them clash. Choose a gesture, and then either add another before every use
of it, or drop it. Where the rows begin alike, the birds dance that part together and the rows zip
up. There are twenty pairs on four shores, and six hundred more on the open sea, each with an address
that you can share. You can also make a pair of your own, and send its link to a friend. Undo and hints
are free, a wasted lesson can be struck from the log, and **How to play** lists the keys. Every sound is
synthesized in the page.

    stet run --watch    # serves it at http://127.0.0.1:8080
    stet test --scripts # in Chromium, they listen to the built page, crash it, go Back and fill storage
    stet prove
    stet release        # writes the site to site/dist, which works from any folder

It's written in Stet, whose pages are experimental, and has only been tried in Chromium. Running it
needs Node 22.15 or later.

## The rules

[SPEC.md](SPEC.md) is the brief. These must always hold.

- A lesson applies exactly once to every original occurrence, in both rows.
- Signature calls are never dropped or expanded.
- The birds match only when their full lists of gestures are identical.
- Every pair comes with a known solution. No link, however altered, opens a pair without one that the rules
  accept.
- A made pair's link always opens exactly its rows.
- The page says that a count can't be beaten only when it can't.
- A strike never adds a lesson, or changes the order of those that stay. Undo then gives back exactly the
  rows and the log from before it.
- A result comes only from matching that very pair, and never gets worse.
- A match on screen has its result saved, or the page has said that it isn't.
- Making or playing a pair never changes another pair's result or kept game.
- A game that comes back is that pair's opening rows after exactly the lessons in its log, each of which the
  rules accept.
- With just one tab, a move never overwrites a kept game or draft that's newer than the one on screen.
- A solution that you taught is offered for exactly its own rows, and only another match of those rows
  replaces it.

The rest settle what the brief leaves open.

### Playing

- A lesson may add any other gesture that's still in the dance, even a signature call. It reaches the part
  that's set aside too, and is refused if it would make a dance longer than 40 gestures.
- Par is the fewest lessons possible, except in some made pairs. Par or better earns three feathers, up to two
  more lessons earn two, and any other match earns one.
- A number always means the same puzzle, in the colony and at sea, so a new pair goes at the end.
- A pair that has been matched shows its best count. The map totals the colony's 60 feathers, counts each
  temper's matches at sea, and marks unfinished games in the colony and Your pairs. A temper's button leads to
  an unmatched pair while any remains.
- The first pair's tip says that one drop will do only while no lesson has been taught.
- Any move, even choosing a gesture, gives up a hint that's still being worked out.
- A key that's held acts once, except for Undo and Redo.
- Switching the sound on during a dance takes it up from the beat that it has reached.
- Rows that are too long for the window go on to further lines, both breaking at the same beat.

### Striking a lesson

- A strike takes one lesson out of any game's log, and the rows become what the others make of the opening
  rows. It's one move for Undo and Redo. It's silent unless it leaves a match, which counts like any other.
- It's refused if a dance would then pass 40 gestures, or the birds would match before a later lesson. Nothing
  changes, and a line under the lesson says why until the next move. The last lesson can always be struck.
- The focus then goes to the result, if there's a match. Otherwise it goes to the lesson that moved up, or the
  last one, or to the gestures once the log is empty.
- A hint to go back says to undo only where Undo would take back those very lessons, and otherwise to strike
  them out.

### Making a pair

- A draft has two rows of up to 12 gestures, one marked place, and no Undo. A gesture goes in before the mark.
  Remove takes out the one that's there, or the row's last if the mark is past the end.
- The page says that it's looking until it has one verdict: a row is empty, the rows already match, it's a dead
  end, it can be done in N, or no solution was found.
- The search goes up to 8 lessons, and gives up after a fixed amount of work, so every device finds the same
  par. A browser that has no workers searches once editing has paused for a second, and is held up meanwhile.
- Where it finds nothing, you may teach the draft yourself, in a game that isn't kept and has no par, hints or
  feathers. Your latest match, even a longer one, is the solution whenever the draft has those two rows in that
  order, in any tab.
- Only a draft with a solution has **Play it** and a link, which holds the rows and the solution in digits.
- A link is damaged if it can't be read, its solution doesn't work, or the maker wouldn't offer its rows. It
  leads to the colony's first waiting pair, or else to pair 1, and says so there.
- A made pair opens once its rows have been searched. Par is what the search finds, or else the link's count.
- A made pair is known by its two opening rows, in order, which give it its birds, result and kept game. It's
  never a pair of the colony or the sea, and adds nothing to their totals. **Next pair** leads from it to the
  colony's first waiting pair.
- It joins **Your pairs** at **Play it** or at the first move that can be kept, and keeps its place there. The
  list leads to the link with the fewest lessons of those that you've played it by.

### What's kept

- The browser keeps each pair's best result and unfinished game, the draft, every taught solution, and whether
  the sound is on. Taught solutions are never removed.
- What's kept follows each lesson, strike, Undo, Redo and Start over. Opening a pair changes nothing, and nor
  does a press in the maker that changes no row.
- A matched game isn't kept, so its pair next opens fresh. A move that undoes a match makes the game unfinished
  again, and leaves its result. Any move that leaves a match saves its result if that's missing.
- However you come back to a pair, it has the same rows, count and log, in silence, and Undo takes the lessons
  back one at a time. Struck lessons, and what could have been redone, aren't kept.
- Back and Forward bring the kept game or draft, even to a page that was left by the address bar. That page
  stays as you left it only if its game or draft hasn't been changed since.
- Neither a move in another tab nor switching tabs changes the rows on screen. Of two tabs' games on one pair,
  or two drafts, the one that was changed or matched later is kept. If two tabs save within a tenth of a second,
  one save may be lost.
- If the browser won't keep a move, a result, the draft or a solution, the page says so and goes on. It holds
  the draft and its solutions while it's open, and tries again at the next change.
- A kept game that can't be read, has a refused lesson or ends in a match opens fresh, and earns nothing. A
  saved count below 1, or in the colony below par, is no result, though other altered counts pass for real.
  Such damage costs no other result or game.
- A crash may lose a game's latest lessons, but no result, draft or solution. Those come back a moment after
  the page opens, and a press in the maker meanwhile gives way to that draft. The maker waits ten seconds at
  most, and then saves regardless.
- A draft that an earlier release kept opens until its rows are changed, and its solution stays with those
  rows. Once the page has kept a draft, it doesn't show later rows from a tab that's still running an earlier
  release.

## What's proved

The proofs cover the rules, and not the page around them. That a button or a key does the right thing, that
an answer is shown and worded rightly, and that anything is saved and comes back are only tested. Nor do
the proofs say that a search finds an answer, or that making a wanderer ends.

**Lessons**

- A lesson rewrites each original gesture once, in both rows, and leaves the rest in order. Adding puts in
  exactly one gesture for each target, and no lesson changes the number of any other kind.
- A signature call comes through every lesson in its place. A lesson that works on one can't be made.
- The birds match exactly when their two full rows are equal.
- The part that's set aside is the longest start that the rows share, and no lesson pulls it apart.
- A lesson is refused exactly when the birds already match, when it names a gesture that neither
  dances, or when it would make a dance longer than 40. The reason is true, and nothing changes.
- A game's rows are always its opening rows after exactly the lessons in its log, each of which the rules
  accept. That holds for a game that comes back too.
- Neither row ever has more than 40 gestures, and no new kind turns up. A dropped gesture stays gone for as
  long as its drop is in the log.
- A strike takes out exactly one lesson, leaves the others in order, and stays with the same pair.
- A strike is refused exactly when the rules would refuse one of the lessons that stay, so the last lesson
  can always be struck. The reason is true, and nothing changes.

**Pars, dead ends and hints**

- Every pair has a solution that the rules accept. It's checked when the pair is made, which for the twenty
  is at build time.
- When a search finds a solution, there's none shorter. So a wanderer's par can't be beaten. It's also in
  its temper's range.
- A match is called the fewest only if it is. In the colony that rests on the twenty pars, which are only
  tested.
- When a dead end is found, no further lessons can match the birds, and the reason is true. Not every dead
  end is found.
- A pair that isn't matched always has a hint. If it suggests a lesson, the birds accept it, and can be
  matched in as many lessons as the hint counts. That may not be the shortest way.
- If a hint says to go back, the log has that many lessons, and the birds can be matched once they're gone.
  Going back may not have been needed.

**Made pairs**

- The digits in a link read back as exactly its rows and its solution, and the game has those rows.
- No link opens a pair unless the rules accept its solution, and its rows differ and have 1 to 12 gestures
  each.
- Par is what the search finds, which is at most 8, and otherwise the link's count. You beat the maker exactly
  when the search found nothing and you match in fewer lessons than the link has.
- A draft's rows never have more than 12 gestures. Putting one in or removing one changes just that place.
- A draft's own solution always solves its very rows. Of the solutions that it's handed from storage, it takes
  one if any is for those rows. Finding them, and that it's the latest, are only tested.
- A verdict is true of the draft's present rows, whichever rows were last searched.

**Results and kept games**

- Only a match changes a result, and only that of its own pair, whether in the colony, at sea or made. The
  result becomes the fewer of the old count and the new. Finding the old count in storage is only tested.
- Results in the colony and at sea are saved twice, and each pair gets the better of its two.
- Sifting those results takes out exactly the counts below 1, or in the colony below par. That they're sifted
  as they're read is only tested. A made pair's best is never below 1.
- A result earns the feathers that are listed above. Adding them up is only tested.
- An unfinished game is written down so that it reads back as the same lessons. A game that's matched or
  hasn't begun isn't written down. One that can't be read, has a refused lesson or ends in a match gives no
  lessons at all.
- Saving a game can't overwrite another pair's game, and saving a made pair's result can't overwrite another
  made pair's. Saving the draft writes only to its own places in storage, where the rows and each two rows'
  solution have one each. That a solution goes to the right one of them is only tested.
- The page writes to storage only to keep a game, a result, a made pair, the draft or the sound switch.
  Bringing a game or the draft back writes nothing. When the page saves is only tested, and that includes
  its not saving when you merely open a pair.

**Getting around**

- Each pair has an address that leads back to it, and the page only opens a pair that it has read from its
  address.
- A game is always played with its own pair's dances. That the heading and the address go on naming that
  pair, through Undo and Back too, is only tested.
- A temper's button chooses among exactly the wanderers that haven't been matched, or all 200 once none
  remains.
- **Next pair** leads to the next pair of the colony that's still waiting, or from a made pair to the first
  that is. At sea it leads to the following number, and from 200 to 1.

The proofs about writing to storage and reading the address rely on Stet's experimental model of a page.

## What's checked as it runs

That the solver's answer really matches the birds is checked on every call, and it panics sooner than
give a wrong one.

## What's only tested

- That the par of each of the twenty pairs is the fewest. A test runs the proved solver on all of them.
- That all six hundred wanderers can be made, and that they and the twenty are the puzzles that they've
  always been. A change to the solver's order or shortcuts can alter the wanderers, and fails that test.
  Two of them, gentle-62 and gentle-166, have the same rows.
- That the solver finds an answer where a plain search does, and that the maker's search finds the par
  of all 620 pairs.
- That the maker's keys and buttons change the right place, which is compared with a plain model, and
  that Your pairs are kept and come back. test/largest.mjs checks that a search leaves the
  page free, and opens a link of over 100 lessons and a map of 500 made pairs. Searching without a worker
  isn't tested.
- That the draft and its solutions are kept and come back, which is compared with a plain model through
  reloads, crashes, Back and two tabs. test/crash.mjs kills Chromium three seconds after the rows are made or
  taught, and test/largest.mjs finds one solution among 5,000.
- That Back and Forward bring the kept game or draft. Random moves are tried on either side of them, and
  test/back.mjs goes through Chromium's own back/forward cache.
- That a match has its result saved or a warning shown, by each kind of move that can lead to one.
  test/full.mjs tries that with Chromium's storage really full.
- That both rows are shown whole and lined up, in Chromium, at several widths from 320 pixels up.
- That following the hints ends in a match, after any first lesson with any of the twenty pairs. A hint
  searches only so far, so it may tell you to go back from a duet that could still be matched.
- That the page keeps up with its address, through Back and Undo too. That's checked after every step of
  every page test.
- That the keys, Undo, Redo and Start over do what the rules say. Random runs of them are compared with
  a plain model, and every shortcut is tried held down.
- That Undo after a strike gives back the rows and the log, and Redo strikes again, which is compared with
  the same model. test/largest.mjs tries it on each lesson of its longest game. Where the focus goes, and
  that the log fits and takes a touch from 320 pixels up, are tested by example. No screen reader was tried.
- That each match is credited and saved, leaves the other results alone, and is read back on a later
  visit. test/crash.mjs kills Chromium three seconds after a match, in the colony, at sea and in a made
  pair, and finds the result again.
- That every move is kept, and that the game and its Undo steps come back, with several tabs too. The
  plain model follows games through reloads and changes of pair. test/largest.mjs opens the built page
  with 620 results and 620 long games.
- The music: which notes are played and when, that only a matched duet is in tune throughout, and each
  voice's pitch and level.
- The sound that comes out. test/sound.mjs presses the built page's buttons in Chromium, and measures
  what Web Audio renders: that each beat is heard, that unison is in tune and a clash isn't, that Stop and
  Sound quiet it, and that Sound brings it back. It renders offline, so no loudspeaker is tried, and
  nobody has judged it by ear.
- Which gestures are the signature calls, and all that the page shows and says, such as the tips and the
  map's marks and counts. One test plays the whole voyage by its buttons.

## The code

It's all in site/src. A view's styles and a module's tests are in the files of the same name, and the
solver's lemmas are in site/src/proofs.

| Part | Files |
|-|-|
| The rules | gesture, lesson, duet, pair, rehearsal, dead_end |
| The puzzles | colony, wanderers, reunion, place, encounter, solver, hint, progress, unfinished |
| Made pairs | link, made, draft, entry |
| The sound | music, synth, mixer, speaker |
| The state | game, play, stage, voyage, maker, kept_draft, your_pairs, keys |
| The picture | scene, backdrop, albatross, pose |
| The controls | app, rows, tiles, token, picker, toolbar, ovation, feathers, voyage_map, editor, share, help, words |

The page uses Stet's look, icons, dialog, shortcuts and extra/undo. It leaves toasts, since each
message belongs beside the rows or the log until the next move, and tooltips, since the rows preview a lesson
themselves. The map has no tabs or data table, since it's one grid of buttons with nothing to sort. The
maker leaves extra/sortable, since it puts gestures in and takes them out but never reorders them, and
widgets/list_keys, since its arrows move in two rows and are listed with the other shortcuts.
