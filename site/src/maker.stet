// The state of the draft that's being made, and everything that its maker can do to it.
import storage
import worker
import ./draft { Draft, Finding }
import ./duet { Bird, Duet }
import ./game
import ./gesture { Gesture }
import ./kept_draft
import ./link { Link, longest_row }
import ./music
import ./rehearsal { Rehearsal }
import ./reunion { Couple }
import ./stage
import ./voyage
import ./your_pairs

// A made pair's birds depend on its rows, so these stand in while the rows are changing.
pub const stand_ins = Couple { shore: :midway, names: ("Upper", "Lower") }

var current = Draft()
pub live rows = @current.rows

// The marked place is one of a row's gestures, or the empty place after them if there is one.
pub var marked_bird = Bird.upper
pub var marked_beat: Size = 0
pub live is_full = @current.is_full(@marked_bird)

// The gesture at the mark, which a new one would go before.
pub live marked_gesture = @rows.row(@marked_bird).get(@marked_beat)

// The gesture that Remove would take out.
pub live removable = if @marked_gesture is none {
  @rows.row(@marked_bird).last()
} else {
  @marked_gesture
}

var finding: Finding? = none
pub live verdict = @current.verdict(@finding)

// The maker may teach rows that the search found nothing for, and try again to take fewer lessons.
pub live can_teach = @verdict == :not_found or @current.own is not none
pub var is_teaching = false

task search {
  run while voyage.screen == :editing and @verdict == :searching
  restart on @rows

  searched = copy @rows
  if await worker.run(() => draft.search(searched)) is some(found) {
    @finding = found
  } else {
    // A browser that can't start a worker has to wait for the search, so that's left for a pause.
    await sleep(1s)
    @finding = draft.search(searched)
  }
}

// The rows never follow another tab, but their solution does. A game that's being taught waits.
live other_tabs = storage.watch(
  draft.key_prefix,
  on.outside_change: if voyage.screen == :editing { recall_solution() },
)

fn recall_solution() {
  kept_draft.drop_overtaken()
  @current.recall(kept_draft.solutions_for(@rows))
}

task follow_recovery {
  run while kept_draft.is_recovered

  catch_up()
}

pub fn open() {
  claim never uses Storage.set

  @current = kept_draft.latest()
  @is_teaching = false
  show_rows(:upper, longest_row)
}

// Opens the draft again if the one that's kept isn't the one on screen.
pub fn catch_up() {
  claim never uses Storage.set

  if voyage.screen is not :editing | :teaching { return }
  kept_draft.drop_overtaken()
  if kept_draft.latest() != @current { open() }
}

pub fn start_teaching() {
  @is_teaching = true
  reset_stage()
}

pub fn stop_teaching() {
  @is_teaching = false
  recall_solution()
  reset_stage()
}

// The birds go back to the draft's own rows.
fn reset_stage() { game.show_unplaced(stand_ins, @rows) }

pub fn learn_from(matched: Rehearsal) {
  @current.learn_from(matched)
  kept_draft.keep_solution(@current.own else panic("a game that's taught has the draft's rows"))
  kept_draft.keep_rows(@rows)
}

// Marks the nearest place to this beat that the row has.
pub fn mark(bird: Bird, beat: Int) {
  @marked_bird = bird
  @marked_beat = beat.clamp(0, min(@rows.row(bird).size, longest_row - 1))
}

pub fn put(gesture: Gesture) {
  if @is_full { return }
  @current.put(@marked_bird, @marked_beat, gesture)
  finish_change(@marked_bird, @marked_beat + 1)
  stage.play([music.solo(gesture, @marked_bird, stand_ins.key())])
}

pub fn remove() {
  if @removable is none { return }
  @current.remove(
    @marked_bird,
    if @marked_gesture is none { @marked_beat - 1 } else { @marked_beat },
  )
  finish_change(@marked_bird, @marked_beat)
}

pub fn start_from(given: Duet) {
  if given == @rows { return show_rows(:upper, longest_row) }
  @current.set_rows(given)
  finish_change(:upper, longest_row)
}

fn finish_change(bird: Bird, beat: Int) {
  kept_draft.keep_rows(@rows)
  show_rows(bird, beat)
}

fn show_rows(bird: Bird, beat: Int) {
  mark(bird, beat)
  recall_solution()
  reset_stage()
}

// If the browser won't list the pair, the game says so at its first lesson.
pub fn play(solved: Link) {
  _ = your_pairs.record(solved, Rehearsal(solved.pair.opening))
  voyage.visit(:made(solved))
}
