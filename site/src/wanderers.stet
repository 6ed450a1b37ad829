// Pairs from the open sea, which are made up from a number. The same number always gives the same
// pair, so its address can be passed on to a friend.
import random { Rng }
import ./dead_end
import ./duet { Duet }
import ./gesture { Gesture }
import ./pair { Pair }
import ./reunion { Reunion, Shore }
import ./solver

// `phrases` is how many gestures stand for a phrase of calls, and `beats` is about how long a row
// is.
pub table Temper | label: Str | least_par: Int | most_par: Int | phrases: Int | beats: Int {
  gentle         | "Gentle"   | 3              | 4             | 2            | 6
  lively         | "Lively"   | 5              | 6             | 2            | 7
  wild           | "Wild"     | 7              | 8             | 3            | 8
}

pub const last_number = 200
pub type Number = Int where 1 <= it <= last_number
pub const numbers: List<Number> = List.filled_by(last_number, index => Number(index + 1))

// Rows that take the solver longer than this are thrown away, so that a pair is quick to make.
const effort = 1500

pub const names: List<Text> = [
  "Ash", "Bruma", "Coral", "Drift", "Ebb", "Fathom", "Gale", "Haar", "Isla", "Jetty", "Kelp", "Lee",
  "Mistral", "Neap", "Oriel", "Pearl", "Quill", "Reef", "Skerry", "Tern", "Vela", "Zephyr",
]

pub fn meet(temper: Temper, number: Number) -> Reunion {
  claim result.pair.has_true_par()
  claim temper.least_par <= result.pair.par() <= temper.most_par

  var rng = random.stream(number, Int(temper))
  couple = rng.sample(names, 2)
  shore = Shore.all[rng.below(Shore.all.size)]

  // Nothing says that this ends, so a test meets every wanderer.
  loop {
    if judge(invent_rows(edit rng, temper), temper) is some(pair) {
      return Reunion { shore, names: (couple[0], couple[1]), pair }
    }
  }
}

// What a gesture stands for in the finished dance.
data Meaning { gesture: Gesture, phrase: List<Gesture> }

// Makes up one dance, and has each bird abbreviate it in its own way.
fn invent_rows(edit rng: Rng, temper: Temper) -> Duet {
  meanings = invent_meanings(edit rng, temper)
  var upper = List<Gesture>(), dance = List<Gesture>()
  for _ in 0..temper.beats {
    meaning = meanings[rng.below(meanings.size)]
    upper.push(meaning.gesture)
    dance.extend(meaning.phrase)
  }

  without_shared_ends(Duet { upper, lower: abbreviate(edit rng, dance, meanings) })
}

// A few gestures stand for phrases. The calls and one other gesture stand for themselves.
fn invent_meanings(edit rng: Rng, temper: Temper) -> List<Meaning> {
  plain = rng.sample(Gesture.all.filter(it => not it.is_call), temper.phrases + 1)
  call_count = rng.between(2, 3)
  calls = rng.sample(Gesture.all.filter(it => it.is_call), call_count)
  var meanings = (calls + [plain[0]]).map(gesture => Meaning { gesture, phrase: [gesture] })
  for gesture in plain[1..] {
    length = rng.between(1, 3)
    phrase = List.filled_by(length, _ => calls[rng.below(calls.size)])
    meanings.push(Meaning { gesture, phrase })
  }

  meanings
}

fn abbreviate(edit rng: Rng, dance: [Gesture], meanings: [Meaning]) -> List<Gesture> {
  var row = List<Gesture>(), at = 0
  while at < dance.size {
    fitting = meanings.filter(meaning => dance[at..].starts_with(meaning.phrase))
    chosen = fitting[rng.below(fitting.size)]
    row.push(chosen.gesture)
    at += chosen.phrase.size
  }

  row
}

fn without_shared_ends(duet: Duet) -> Duet {
  (upper, lower) = (duet.upper[duet.unison()..], duet.lower[duet.unison()..])
  ending = dead_end.shared_ending(upper, lower)
  Duet { upper: upper[..upper.size - ending], lower: lower[..lower.size - ending] }
}

// Rows make a good pair if they're the right size, take the right number of lessons, and leave the
// birds something to dance besides their calls.
fn judge(opening: Duet, temper: Temper) -> Pair? {
  if min(opening.upper.size, opening.lower.size) < temper.beats - 2 { return none }
  if opening.beats() > temper.beats + 1 { return none }
  solution = try solver.shortest(opening, temper.most_par, effort)
  if solution.size < temper.least_par { return none }
  if opening.after_all(solution).upper.all(gesture => gesture.is_call) { return none }
  Pair.of(opening, solution)
}
