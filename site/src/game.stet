// The state of the game that's being played, and everything that the player can do to it.
import worker
import extra/undo
import ./dead_end
import ./duet { Duet }
import ./encounter { Encounter }
import ./gesture { Gesture }
import ./hint
import ./kept_games
import ./lesson { Change, Lesson }
import ./music
import ./play { Obstacle, Play }
import ./rehearsal { Rehearsal }
import ./reunion { Couple }
import ./saving
import ./stage { Performance }
import ./words

var current = Play.encounter(Encounter(:colony(1)))
pub live encounter: Encounter? = if @current is :encounter(it) { it } else { none }
pub live couple = @current.couple()
pub live rehearsal = @current.rehearsal()
pub live duet = @rehearsal.duet
pub live is_won = @rehearsal.is_won()
pub live is_stuck = dead_end.find(@duet) is not none

var history = undo.History<Play>.new()
pub live can_undo = @history.can_undo()
pub live can_redo = @history.can_redo()

// The gesture that the next lesson will work on.
pub var target: Gesture? = none

// The lesson whose button is under the pointer or has the focus, which the rows give a preview of.
var considered_change: Change? = none
pub live considered = if @considered_change is some(change) { lesson_with(change) } else { none }

// The lesson that a hint has pointed to.
pub var suggested: Lesson? = none

// The lesson that has just been taught, and the duet from before it.
pub var last_change: (Duet, Lesson)? = none

// An answer to the player's last step, which is shown in place of the usual commentary.
var remark: Text? = none
pub live commentary = @remark else words.for_duet(@couple, @duet)

// The index of the lesson that the player has just tried to strike in vain, and the reason.
pub var refused_strike: (Size, Obstacle)? = none

// The browser wouldn't keep the latest move.
pub var is_unkept = false

// The player was led to this pair by a damaged link, and hasn't moved since.
pub var follows_damaged_link = false

pub fn meet(met: Encounter, after_damaged_link: Bool) {
  claim never uses Storage.set

  resume(met, kept_games.take_up(met))
  @follows_damaged_link = after_damaged_link
}

// Takes up this pair's kept game, if another page has changed it.
pub fn catch_up() {
  claim never uses Storage.set

  var met = copy @encounter else return
  kept = kept_games.take_up_if_changed(met) else return

  // This gives the same as a new Encounter, without searching for the pair's par again.
  met.start_over()
  resume(met, kept)
}

// The kept lessons are taught again from the opening rows, in silence, so that Undo has each step.
fn resume(fresh: Encounter, kept: [Lesson]) {
  begin(:encounter(fresh))
  for lesson in kept {
    @history.change(edit @current, it => it.teach(lesson)) catch _ {
      panic("the rules accept every lesson that's read back")
    }
  }
}

// Leaves the pair that was being played, and puts these rows on the stage.
pub fn show_unplaced(dancers: Couple, rows: Duet) {
  claim never uses Storage.set

  begin(:unplaced(dancers, Rehearsal(rows)))
}

fn begin(take fresh: Play) {
  @current = fresh
  @history.clear()
  @is_unkept = false
  @target = none
  settle()
}

pub fn choose(gesture: Gesture) {
  if @duet.is_matched() or not @duet.has(gesture) { return }
  stage.play([music.solo(gesture, :upper, @couple.key())])
  if gesture.is_call {
    @remark = "{gesture.label} is a signature call. It can be added, but never changed or dropped."
  } else {
    // A hint that's still on its way would replace this choice with its own.
    ask_for_hint.stop()
    @target = gesture
    @remark = none
  }
}

// The lesson that makes this change to the chosen gesture, if there is one.
pub fn lesson_with(change: Change) -> Lesson? {
  chosen = try @target
  if change is :add(added) and not @duet.has(added) { return none }
  Lesson.of(chosen, change)
}

pub fn consider(change: Change?) { @considered_change = change }

pub fn teach(lesson: Lesson) {
  before = copy @current
  @current.teach(lesson) catch refusal {
    @remark = words.for_refusal(refusal)
    return
  }

  finish_move()
  earlier = before.rehearsal().duet
  @last_change = (earlier, lesson)
  dance_after_move(lesson.apply(earlier.upper[..earlier.unison()]).size)
  @history.record(before)
}

pub fn strike(at: Size) {
  @history.change(edit @current, it => it.strike(at)) catch obstacle {
    @refused_strike = (at, obstacle)
    return
  }

  finish_move()
  if @is_won { dance_after_move(0) }
}

pub fn take_back() {
  if @history.undo(edit @current) { finish_move() }
}

pub fn teach_again() {
  if @history.redo(edit @current) { finish_move() }
}

// This is a step like any other, so it can be undone.
pub fn start_over() {
  if @rehearsal.lessons.is_empty() { return }
  @history.change(edit @current, it => it.start_over())
  @target = none
  finish_move()
}

pub action ask_for_hint() {
  skip if running

  pair = copy (@encounter else return).reunion.pair
  asked_about = copy @rehearsal

  // A browser that can't start a worker has to wait for the search instead.
  answer = await worker.run(() => hint.for_rehearsal(pair, asked_about))
    else hint.for_rehearsal(pair, asked_about)
  found = answer else return
  @remark = words.for_hint(found, found is :take_back(count) and undo_takes_back(count))
  if found is :teach(lesson, _) {
    @target = lesson.target
    @suggested = lesson
  }
}

// Whether this many Undos would take back just that many lessons. One that meets a strike would
// bring a lesson back instead.
fn undo_takes_back(count: Int) -> Bool {
  var steps = copy @history, play = copy @current
  for _ in 0..count { steps.undo(edit play) }
  play.rehearsal().lessons == @rehearsal.lessons[..@rehearsal.lessons.size - count]
}

// Every move ends here, so none can leave a match without its result.
fn finish_move() {
  settle()
  @is_unkept = not saving.after_move(@current)
}

// Clears away whatever was about the duet as it used to be.
fn settle() {
  stage.stop()
  ask_for_hint.stop()
  @suggested = none
  @remark = none
  @refused_strike = none
  @considered_change = none
  @last_change = none
  @follows_damaged_link = false
  if @target is some(chosen) and (@duet.is_matched() or not @duet.has(chosen)) { @target = none }
}

// After a lesson, the birds dance what has just come into unison, and then their first clash. Once
// they match, they dance it all.
fn dance_after_move(set_aside: Int) {
  stage.perform(Performance {
    duet: @duet,
    key: @couple.key(),
    first: if @duet.is_matched() { 0 } else { set_aside },
    end: min(@duet.unison() + 1, @duet.beats()),
    set_aside,
    pause: 0.45,
  })
}

pub fn toggle_listening() {
  if stage.is_performing { return stage.stop() }
  stage.perform(Performance {
    duet: @duet,
    key: @couple.key(),
    first: 0,
    end: @duet.beats(),
    set_aside: @duet.unison(),
  })
}
