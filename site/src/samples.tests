// The made pairs that several files' tests use.
import ./duet { Duet }
import ./lesson { Lesson, add, drop }
import ./link { Link }

// The search finds this one's par.
pub const short_rows = Duet {
  upper: [:sway, :flap, :sway],
  lower: [:whistle, :moo, :flap, :whistle, :moo],
}

// Those rows, as the page draws them.
pub const short_text = "Sway Flap Sway / Whistle Moo Flap Whistle Moo"

pub const short_way: List<Lesson> = [add(:whistle, :sway), add(:moo, :sway), drop(:sway)]
pub const short_code = "343-75475-333-753"

// This one takes ten lessons, which is beyond the search, and its maker took eleven.
pub const long_rows = Duet {
  upper: [:bow, :flap, :clack],
  lower: [:moo, :whinny, :whistle, :moo, :flap, :whistle, :whinny, :whistle, :whinny],
}

pub const way_in_ten: List<Lesson> = [
  add(:moo, :bow), add(:whinny, :bow), add(:whistle, :bow), add(:moo, :bow), drop(:bow),
  add(:whistle, :clack), add(:whinny, :clack), add(:whistle, :clack), add(:whinny, :clack),
  drop(:clack),
]

pub const way_in_eleven: List<Lesson> = [drop(:flap)] + way_in_ten
pub const link_of_ten = "142-567547676-1111122222-5675176762"
pub const link_of_eleven = "142-567547676-41111122222-45675176762"

// These have no solution, but aren't a dead end that the page can spot.
pub const hopeless_rows = Duet {
  upper: [:bow, :moo, :moo, :whinny, :whinny],
  lower: [:moo, :whinny, :moo, :whinny, :bow],
}

pub fn link_to(rows: Duet, solution: [Lesson]) -> Link {
  Link.of(rows, solution) else panic("a sample's solution doesn't work")
}
