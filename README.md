# The Albatross Duet

This is a musical puzzle in a web page. Two albatrosses remember their dance differently, and each dance is
shown as a row of gestures. You teach them until the rows are the same, in as few lessons as you can. A lesson
adds one gesture before every use of another, or drops one kind of gesture, in both rows at once. Moo, Whinny
and Whistle are signature calls. A lesson can add one of those, but can't drop it or add anything before it.

There are twenty pairs in the colony, and six hundred more at sea in three tempers: gentle, lively and wild.
You can also make a pair, and send its link to a friend. The page synthesizes all of its sound.

## Starting it

You need Stet, and Node 22.15 or later. Run this in the project's folder.

    stet run --watch

To put the game on a site, run `stet release` and copy site/dist to any folder there. Stet's pages are
experimental, and this one has only been tried in Chromium.

## Playing a pair

Open <http://127.0.0.1:8080/?pair=2> to meet Lani and Koa. Press **Listen** to hear them clash.

    Lani   Bow Clack Bow Sway Moo
    Koa    Moo Clack Moo Sway Bow

They'd match if every Bow were a Moo. Under "Choose a gesture", press **Bow**. Then, under "Add one before
every Bow", press **Moo**. Both rows now begin with a Moo, so the birds dance that together and set it aside.

    Lani   Moo Bow Clack Moo Bow Sway Moo
    Koa    Moo Clack Moo Sway Moo Bow

Bow is still chosen, so press **Drop**.

    Lani   Moo Clack Moo Sway Moo
    Koa    Moo Clack Moo Sway Moo

The page says "Perfect unison". Two lessons is this pair's par, so you earn all three feathers. Press **Next
pair** to go on, or **All pairs** to open the map, which also has **Make a pair**.

Undo and hints are free, and the × beside a lesson in the log strikes it out. **How to play** lists the keys.

## The rules

[SPEC.md](SPEC.md) is the brief. These must always hold.

- A lesson applies exactly once to every original occurrence, in both rows.
- Signature calls are never dropped or expanded.
- The birds match only when their full lists of gestures are identical.
- Every pair comes with a known solution. No link, however altered, opens a pair without one that the rules
  accept.
- A made pair's link always opens exactly its rows.
- The page says that a count can't be beaten only when it can't.
- A strike never adds a lesson, or changes the order of those that stay. Undo then gives back exactly the rows
  and the log from before it.
- A result comes only from matching that very pair, and never gets worse.
- A match on screen has its result saved, or the page has said that it isn't.
- Making or playing a pair never changes another pair's result or kept game.
- A game that comes back is that pair's opening rows after exactly the lessons in its log, each of which the
  rules accept.
- With just one tab, a move never overwrites a kept game or draft that's newer than the one on screen.
- A solution that you taught is offered for exactly its own rows, and only another match of those rows
  replaces it.

The rest settle what the brief leaves open.

### Playing

- A lesson may add any other gesture that's still in the dance, even a signature call. It reaches the part
  that's set aside too, and is refused if it would make a dance longer than 40 gestures.
- Par is the fewest lessons possible, except in some made pairs. Par or better earns three feathers, up to two
  more lessons earn two, and any other match earns one.
- A number always means the same puzzle, in the colony and at sea, so a new pair goes at the end.
- A pair that has been matched shows its best count beside the count of lessons. The map totals the colony's
  60 feathers, counts each temper's matches at sea, and marks unfinished games in the colony and Your pairs. A
  temper's button leads to an unmatched pair while any remains.
- The first pair's tip says that one drop will do only while no lesson has been taught.
- Any move, even choosing a gesture, gives up a hint that's still being worked out.
- A key that's held acts once, except for Undo and Redo.
- Switching the sound on during a dance takes it up from the beat that it has reached.
- Rows that are too long for the window go on to further lines, both breaking at the same beat.

### Striking a lesson

- A strike takes one lesson out of any game's log, and the rows become what the others make of the opening
  rows. It's one move for Undo and Redo. It's silent unless it ends in a match, which counts like any other.
- It's refused if a dance would then pass 40 gestures, or the birds would match before a later lesson. Nothing
  changes, and a line under the lesson says why until the next move. The last lesson can always be struck.
- The focus then goes to the result, if there's a match. Otherwise it goes to the lesson that moved up, or the
  last one, or to the gestures once the log is empty.
- A hint to go back says to undo only where Undo would take back those very lessons, and otherwise to strike
  them out.

### Making a pair

- A draft has two rows of up to 12 gestures, one marked place, and no Undo. A gesture goes in before the mark.
  Remove takes out the one that's there, or the row's last if the mark is past the end.
- The page says that it's looking until it has one verdict: a row is empty, the rows already match, it's a
  dead end, it can be done in N, or no solution was found.
- The search goes up to 8 lessons, and gives up after a fixed amount of work, so every device finds the same
  par. A browser that has no workers searches once editing has paused for a second, and is held up meanwhile.
- Where it finds nothing, you may teach the draft yourself, in a game that isn't kept and has no par, hints or
  feathers. Your latest match, even a longer one, is the solution whenever the draft has those two rows in
  that order, in any tab.
- Only a draft with a solution has **Play it** and a link, which holds the rows and the solution in digits.
- A link is damaged if it can't be read, its solution doesn't work, or the maker wouldn't offer its rows. It
  leads to the colony's first waiting pair, or else to pair 1, and says so there.
- A made pair opens once its rows have been searched. Par is what the search finds, or else the link's count.
- A made pair is known by its two opening rows, in order, which give it its birds, result and kept game. It's
  never a pair of the colony or the sea, and adds nothing to their totals. **Next pair** leads from it to the
  colony's first waiting pair.
- It joins **Your pairs** at **Play it** or at the first move that can be kept, and keeps its place there. The
  list leads to the link with the fewest lessons of those that you've played it by.

### What's kept

- The browser keeps each pair's best result and unfinished game, the draft, every taught solution, and whether
  the sound is on. Taught solutions are never removed.
- What's kept follows each lesson, strike, Undo, Redo and Start over. Opening a pair changes nothing, and nor
  does a press in the maker that changes no row.
- A matched game isn't kept, so its pair next opens fresh. An Undo or a strike that parts the rows makes the
  game unfinished again, and leaves its result. Any move that ends in a match saves its result if that's
  missing.
- However you come back to a pair, it has the same rows, count and log, in silence, and Undo takes the lessons
  back one at a time. Struck lessons, and what could have been redone, aren't kept.
- Back and Forward bring the kept game or draft, even to a page that was left by the address bar. That page
  stays as you left it only if its game or draft hasn't been changed since.
- Neither a move in another tab nor switching tabs changes the rows on screen. Of two tabs' games on one pair,
  or two drafts, the one that was changed or matched later is kept. If two tabs save within a tenth of a
  second, one save may be lost.
- If the browser won't keep a move, a result, the draft or a solution, the page says so and goes on. It holds
  the draft and its solutions while it's open, and tries again at the next change.
- A kept game that can't be read, has a refused lesson or ends in a match opens fresh, and earns nothing. A
  saved count below 1, or in the colony below par, is no result, though other altered counts pass for real.
  Such damage costs no other result or game.
- A crash may lose a game's latest lessons, but no result, draft or solution. Those come back a moment after
  the page opens, and a press in the maker meanwhile gives way to that draft. The maker waits ten seconds at
  most, and then saves regardless.
- A draft that an earlier release kept opens until its rows are changed, and its solution stays with those
  rows. Once the page has kept a draft, it doesn't show later rows from a tab that's still running an earlier
  release.

## What's proved

`stet prove` checks these for every input. That the buttons use them rightly, and that the page shows their
answers rightly, are only tested.

- **Lessons.** A lesson rewrites each original gesture once, in both rows, and leaves signature calls alone.
  The birds match exactly when their rows are equal, and no lesson parts what has been set aside. A game's
  rows are always its opening rows after the lessons in its log, and never pass 40 gestures.
- **Strikes and refusals.** A strike takes out just one lesson, and keeps the others in order. A lesson or a
  strike is refused exactly when the rules call for that, with a true reason, and then the game doesn't
  change.
- **Solutions and pars.** Every pair has a solution that the rules accept, whatever link it came from. No
  solution is shorter than one that a search finds, so outside the colony a match is called the fewest only if
  it is.
- **Dead ends and hints.** A dead end that's found can never be matched, though not every one is found. A
  hint's lesson, or going back as far as it says, leaves a way to match. That way may not be the shortest.
- **Made pairs.** A link's digits read back as exactly its rows and solution. Par is what the search finds, or
  else the link's count. Putting in or removing a gesture changes just that place in the draft, and a verdict
  or a taught solution is always that of the draft's present rows.
- **Results.** Only a match of that very pair is credited, and the result becomes the fewer of the old count
  and the new. A count earns the feathers that are given above. Finding the old count in storage, and adding
  up the feathers, are only tested.
- **Saving.** An unfinished game's text reads back as the same lessons, and one that can't be read or breaks
  the rules gives none. No two pairs share a place in storage for their games. Only keeping a game, a result,
  a made pair, the draft or the sound switch writes to storage.
- **Getting around.** The page opens only a pair that it has read from its address. In the colony, the pair
  that's picked as the next is one that's waiting. At sea, a temper's choices are those that are waiting,
  while any remains.

The proofs about writing to storage and reading the address rely on Stet's experimental model of a page. No
proof says that a search finds an answer, or that making a pair at sea ends. That the solver's answer really
matches the birds is checked on every call, and it panics sooner than give a wrong one.

## What's only tested

`stet test --scripts` runs these tests, and needs Chromium.

- The colony's twenty pars are the fewest, all 600 pairs at sea can be made and haven't changed, and the
  maker's search finds the par of all 620. A change to the solver's order can alter the pairs at sea, and
  fails a test.
- The buttons and keys do what the rules say, and the page shows the right rows, words and counts. Random runs
  of a game and of the maker are compared with plain models. That includes Undo after a strike.
- Games, results, drafts and solutions are saved at the right moments, and are found again. The scripts in
  test/ also kill Chromium, fill its storage, go Back through its cache, and try the largest saves.
- The page keeps up with its address, and fits windows from 320 pixels wide.
- The right notes are played, and in what Web Audio renders, a unison is in tune and a clash isn't.

Nobody has judged the sound by ear, or tried a screen reader. Searching without a worker has no test.

## The code

It's all in site/src. A module's tests and a view's own styles are in the files of the same name. Three test
files have no module: layout.tests measures every screen, and playing.tests and samples.tests hold what the
others share. The solver's lemmas are in site/src/proofs.

| Part | Files |
|-|-|
| The rules | gesture, lesson, duet, pair, rehearsal, dead_end |
| The puzzles | colony, wanderers, reunion, place, encounter, play, solver, hint |
| Made pairs | link, made, draft |
| The state | game, stage, voyage, maker, keys |
| What's written down | progress, unfinished, entry |
| Keeping it | saving, kept_games, kept_results, your_pairs, kept_draft, earlier_draft |
| The sound | music, synth, mixer, speaker |
| The picture | scene, backdrop, albatross, pose |
| A game's controls | rows, tiles, picker, toolbar, lesson_log, ovation |
| The maker's controls | editor, share |
| The rest of the page | app, voyage_map, help, token, feathers, focus, words |

The page uses Stet's look, icons, dialog, shortcuts and extra/undo. It leaves toasts, since each message
belongs beside the rows or the log until the next move, and tooltips, since the rows preview a lesson
themselves. The map is one grid with nothing to sort, so it has no tabs or data table. The maker leaves
extra/sortable, since it never reorders gestures, and widgets/list_keys, since its arrows move in two rows and
are listed with the other keys.
