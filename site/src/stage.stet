// Performs a duet: plays its notes, and keeps the time that the birds and the rows move by.
import storage
import ./duet { Bird, Duet }
import ./gesture { Gesture }
import ./music { Note, beat_seconds }
import ./speaker { Speaker }

// The beats from `first` up to `end`. The first `set_aside` beats of the duet start out drawn as
// set aside, and the rest of its unison joins them as it's danced.
pub data Performance {
  duet: Duet,
  key: Int,
  first: Int,
  end: Int,
  set_aside: Int,
  pause: F64 = 0.05,
}

var current: Performance? = none

// How far the performance has got, in beats from the start of the dance.
var position = 0.0

live sound_choice = storage.slot("albatross-duet.sound", true, on.outside_change: follow_switch())
pub live is_sound_on = @sound_choice.value
pub live is_performing = @current is not none

// The beat that's being danced.
pub live beat = beat_at(@current, @position)

// How many beats to draw as set aside, while a performance is still catching up with the duet.
pub live set_aside = set_aside_at(@current, @position)

// What a bird is doing, and how far through it is, from 0 to 1.
pub fn motion_of(bird: Bird) -> (Gesture, F64)? {
  duet = (try @current).duet
  now = try @beat
  late = music.delay(duet, bird, now) / beat_seconds
  (try duet.row(bird).get(now), (@position - F64(now) - late) / (1.0 - late))
}

pub action perform(performance: Performance) {
  restart if running

  Speaker.hush()
  play(notes_of(performance))
  start = F64(performance.first) - performance.pause / beat_seconds
  @current = performance
  @position = start

  started_at = await Window.next_frame()
  while @position < F64(performance.end) {
    now = await Window.next_frame()
    @position = start + (now - started_at) / 1000.0 / beat_seconds
  }

  @current = none
}

pub fn stop() {
  perform.stop()
  Speaker.hush()
  @current = none
}

pub fn play(notes: [Note]) {
  if @is_sound_on { Speaker.play(notes) }
}

pub fn toggle_sound() {
  @sound_choice.set(not @is_sound_on)
  follow_switch()
}

// A dance's notes are all sent as it starts, so for the rest to be heard, it's taken up again from
// its beat. A hidden tab has no frames to keep its place by, and stays quiet.
fn follow_switch() {
  Speaker.hush()
  playing = @current else return
  if not @is_sound_on or not Window.is_visible() { return }
  perform(Performance {
    duet: playing.duet,
    key: playing.key,
    first: @beat else playing.first,
    end: playing.end,
    set_aside: @set_aside else playing.set_aside,
  })
}

fn notes_of(performance: Performance) -> List<Note> {
  Performance { duet, key, first, end, pause, .. } = performance
  var notes = music.notes(duet, first, end, key)
  if duet.is_matched() {
    notes += music.closing_chord(F64(end - first) * beat_seconds, key)
  }

  notes.map(note => Note { ..note, at: note.at + pause })
}

fn beat_at(performance: Performance?, beats: F64) -> Int? {
  playing = try performance
  whole = try beats.floor().to_int()
  if playing.first <= whole < playing.end { whole } else { none }
}

fn set_aside_at(performance: Performance?, beats: F64) -> Int? {
  playing = try performance
  min(max(playing.set_aside, try beats.floor().to_int()), playing.duet.unison())
}
