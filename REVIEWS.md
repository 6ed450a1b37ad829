# Reviews

## 2027-01-09, of 7191acd

Two small bugs turned up, both in saving. None did in the rules, strikes, hints, pars or links.

### What was tried

The built page was played in Chromium, by mouse, keys and touch. Nobody listened to it, and no other
browser or screen reader was tried.

- 4,266 random lessons, strikes, Undos, Redos, Start overs, reloads and changes of pair, in the colony, at
  sea and in made pairs, beside a model written for this review. The rows, log, best count and focus agreed.
- Strikes by double click, double tap and held key, both sides of a match, and the log at 320 pixels.
- Following hints after wrong lessons and a strike, and hints in games of up to 114 lessons (7 s at most).
- 19 odd or damaged addresses, the site in a subfolder, Caps Lock, and a browser that has no workers.
- Storage that's full or refused, a killed browser, and two tabs on one draft.

### Bugs

"The eleven lessons" are for the rows Bow Flap Clack and Moo Whinny Whistle Moo Flap Whistle Whinny Whistle
Whinny. Drop Flap. Add Moo, Whinny, Whistle and Moo before Bow, and drop Bow. Add Whistle, Whinny, Whistle and
Whinny before Clack, and drop Clack.

1. **A press that changes no row can erase the draft's taught solution, when there are two tabs.**
   - Input: open `?draft=142-567547676-1111122222-5675176762` and press **Copy in**. Open the same address in
     a second tab, press **Teach it myself**, and teach the eleven lessons. It says that it can be done
     in 11. Press **Copy in** again in the first tab, and reload the second.
   - Right: "It can be done in 11", with its link. README.md says that the match is the solution "until a
     row changes", and that the draft that "was changed later" is kept. The first tab changed nothing.
   - Seen: the same rows with "No solution found", and so no link. Nothing warned of it.
2. **Redo shows a match as if it were kept when its result isn't.**
   - Input: fill the site's localStorage, and open `?made=343-75475-333-753`. Add Whistle and then Moo before
     every Sway, and Drop every Sway. The page says "This browser couldn't keep your latest move". Press
     Undo, and then Redo.
   - Right: the line stays, or the result is saved. README.md says that if the browser won't keep a move, "a
     line under the log says so".
   - Seen: "Perfect unison" with no warning. After a reload there's no result, and Your pairs is empty. It's
     the same if room is made before the Undo. So it is on pair 2, once its notice has been dismissed and
     room made: the page says "your best is 2", and a reload loses that.

### For the owner to decide

README.md allows each of these, or leaves it open, but each could hurt a player.

- **A taught solution is easy to lose, and can't be got back.** After the eleven lessons, put one gesture in
  the draft and remove it again. The rows are the same, and the verdict is "No solution found". One press of
  Clear loses the rows too, as does one key in an older tab's maker. Nothing asks first, and the maker has no
  Undo.
- **A crash can take the draft.** Killing the browser 20 s after the eleven lessons lost the solution.
  Killing it a few seconds after the rows were typed lost those too, while the results survived. README.md
  warns only of "the latest lessons".
- **A wasted lesson can't always be struck.** On pair 2, add Clack and then Moo before every Bow, drop Bow,
  and drop Clack. Striking lesson 1 is refused, since the birds would match before lesson 4, though the
  ticket says "if the rows are the same afterward, that's a match". The page does say what to strike first.
  On a phone, that line isn't scrolled into view, so the screen's edge can cut it off.
- **A hint can say to undo a good lesson.** On `?made=142-567547676-1111122222-5675176762`, Add Whistle before
  every Clack. The hint says "Undo 1 lesson", though carrying on from there matches them at par.

## 2027-01-09, again, of d03934f

One new bug turned up, in coming back to a game by Back. The code hasn't changed since the review above, so
its two bugs stand, and weren't tried again.

### What was tried

The built page was played in Chromium, where the first review hadn't looked. Again nobody listened to it, and
no other browser or screen reader was tried.

- Back and Forward across addresses that were typed in, with the map open, and from another page.
- All 620 pairs, by hints and Next pair. Each matched at par, and the map's totals were full. A search written
  for this review agreed with every par, and with the maker's verdicts on 298 random drafts. Their 155 links
  held working solutions.
- A browser killed from 50 ms after a match, and three times running, a frozen tab, and damaged results. No
  result was lost.
- The sound's level as it played, at four sample rates, after 400 quick lessons, and after it was suspended.
  Also a browser with no Web Audio, and a worker's script that's missing.
- Double presses where one screen replaces another, keys after a button disables itself, quick typing of
  long drafts, empty rows, a phone on its side, and forced colors.

### Bugs

1. **Back can show an old game, and the next move then overwrites the kept one. It takes just one tab.**
   - Input: open `?pair=20`. Enter `?pair=3` in that tab's address bar, and go to pair 20 by **All pairs**.
     Add Moo, Whistle, Whistle and Moo before every Clack, and Drop every Clack. Press the browser's Back
     twice, which leads to pair 20. Add Whistle before every Flap, and reload.
   - Right: 5 lessons after Back, and 6 after the reload. README.md says "However you come back to a pair, it
     has the same rows, count and log". Its exception is for two tabs.
   - Seen: the opening rows and 0 lessons after Back, and 1 lesson after the reload. The five are gone, with
     no warning, and Forward doesn't bring them back.
   - The draft goes the same way. Open `?draft=1`, and then enter `?draft=142-567547676-1111122222-5675176762`.
     Press **Copy in** and **Teach it myself**, teach the eleven lessons, and press Back. The draft is shown
     empty, and putting in one gesture replaces its kept rows and solution.
   - Neither happens if Chromium is started with `--disable-features=BackForwardCache`.

### For the owner to decide

- **A worse match replaces a draft's better solution.** Teach the draft above in 10, by leaving out Drop Flap.
  Press **Back to the draft** and **Teach it myself**, and teach all eleven. It now "can be done in 11", after
  a reload too, and the 10 is lost. README.md says that the latest match is the solution, but everywhere else
  the best is kept.
- **Back to the draft throws away a game that's being taught.** Teach nine lessons, press it to look at the
  opening rows, and press **Teach it myself**. There are 0 lessons. README.md says that this game isn't kept,
  but nothing asks first, and these are the longest games.
