// A puzzle, with the birds and the place that it belongs to.
import ./duet { Bird }
import ./pair { Pair }

pub table Shore | label: Str {
  midway        | "Midway"
  espanola      | "Española"
  taiaroa       | "Taiaroa Head"
  south_georgia | "South Georgia"
}

pub data Reunion {
  shore: Shore,
  names: (Text, Text),
  tip: Text? = none,
  // A sentence to follow the tip, which is only sure to be true of the opening rows.
  opening_tip: Text? = none,
  // Par is only what the pair's maker took, so it may be beaten.
  is_makers_par: Bool = false,
  pair: Pair,
}

pub fn Reunion.couple(self) -> Couple { Couple { shore: @shore, names: @names } }

// The two birds, apart from any puzzle.
pub data Couple { shore: Shore, names: (Text, Text) }

pub fn Couple.name_of(self, bird: Bird) -> Str {
  match bird {
    :upper => @names.0
    :lower => @names.1
  }
}

pub fn Couple.title(self) -> Text { "{@names.0} & {@names.1}" }

// Each pair sings in a key of its own, given in semitones from C.
pub fn Couple.key(self) -> Int { @title().bytes.sum(byte => Int(byte)) % 7 - 1 }
