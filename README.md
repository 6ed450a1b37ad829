# The Albatross Duet

A musical puzzle in a web page. Two albatrosses remember their dance differently, and you teach them
until their rows of gestures are the same, in as few lessons as you can.

Press **Listen** to hear them clash. Choose a gesture, and then either add another before every use
of it, or drop it. Where the rows begin alike, the birds dance that part together and the rows zip
up. There are twenty pairs on four shores, and six hundred more on the open sea, each with an address
that you can share. Undo and hints are free, and **How to play** lists the keys. Every sound is
synthesized in the page.

    stet run --watch    # serves it at http://127.0.0.1:8080
    stet test
    stet prove
    stet release        # writes the site to site/dist, which works from any folder

It's written in Stet, whose pages are experimental, and has only been tried in Chromium. Running it
needs Node 22.15 or later.

## The rules

- A lesson applies exactly once to every original occurrence, in both rows.
- Signature calls are never dropped or expanded.
- The birds match only when their full lists of gestures are identical.
- Every pair comes with a known solution.

SPEC.md leaves some things open, and they're settled like this.

- A signature call can be the gesture that's *added*. That leaves the calls that were there as they
  were, and without it, dropping everything would solve every pair that can be solved.
- A lesson reaches the part that's set aside too.
- A gesture can't be added before itself, and one that has been dropped can't be added back.
- A lesson is refused if it would make a dance longer than 40 gestures.
- Par, the fewest lessons possible, earns three feathers. Up to two more lessons earn two, and any
  other match earns one.
- The browser keeps the best result for each of the twenty pairs, and whether the sound is on. It
  doesn't keep results at sea, or a game that's half played.

## What's proved

- A lesson rewrites each original gesture once, in both rows, and leaves the rest in order. It adds
  exactly one gesture for each target, and changes the number of no other kind.
- A signature call comes through every lesson in its place. A lesson that works on one can't be made.
- The rules call a duet matched exactly when its two full rows are equal.
- The part that's set aside is the longest start that the rows share, and no lesson pulls it apart.
- A pair can't exist without a solution whose lessons the game accepts and that leaves the rows equal.
  That's because each solution is checked when its pair is made, which for the twenty is at build time.
- A game's rows are always its opening rows after exactly the lessons that are counted. A lesson that's
  refused changes nothing.
- When a dead end is found, no run of lessons can match the birds. Not every dead end is found.
- Recording a result never loses or worsens an earlier one.

The solver's answers are checked on every call, and it panics sooner than give a wrong one.

## What's only tested

- That par is the fewest lessons possible. The solver finds no shorter way for any pair. It's compared
  with a plain search on random duets, on the colony's pairs of up to five lessons, and on twenty
  wanderers.
- That all six hundred wanderers can be made, and are as hard as they say.
- That following the hints ends in a match, after any first lesson with any of the twenty pairs. A hint
  searches only so far, so it may tell you to go back from a duet that could still be matched.
- Which lessons are refused, the reason given for a dead end, and the feathers.
- The music: which notes are played and when, that only a matched duet is in tune throughout, and each
  voice's pitch and level. Its output was measured in Chromium, but nobody has judged it by ear.
- All that the page shows and does, including saving. One test plays the whole voyage by its buttons.

## The code

It's all in site/src. A view's styles and a module's tests are in the files of the same name.

| Part | Files |
|-|-|
| The rules | gesture, lesson, duet, pair, rehearsal, dead_end |
| The puzzles | colony, wanderers, reunion, place, solver, hint, progress |
| The sound | music, synth, mixer, speaker |
| The state | game, stage, voyage, keys |
| The picture | scene, backdrop, albatross, pose |
| The controls | app, rows, tiles, token, picker, toolbar, ovation, feathers, voyage_map, help, words |

The page uses Stet's look, icons, dialog, shortcuts and extra/undo. It leaves toasts, since each
message belongs beside the rows until the next move, and tooltips, since the rows preview a lesson
themselves. The map has no tabs or data table, since it's one grid of buttons with nothing to sort.
