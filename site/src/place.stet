// Which pair is meant, and how that's written in the page's address.
import ./colony
import ./duet { Duet }
import ./link { Link }
import ./made
import ./reunion { Reunion }
import ./wanderers { Temper }

pub type Place = colony(colony.Number) | sea(Temper, wanderers.Number) | made(Link)

// Such as "7", "lively-42" or "343-75475-333-753".
pub fn Place.code(self) -> Text {
  match self {
    :colony(number) => "{number}"
    :sea(temper, number) => "{temper.name}-{number}"
    :made(it) => it.code()
  }
}

// The names under which an address can have a code. A made pair has one of its own, so that a link
// that's cut short is known to be damaged, and isn't taken for some pair's number.
pub type Parameter = pair | made

pub fn Place.parameter(self) -> Parameter {
  if self is :made(_) { :made } else { :pair }
}

// An Href has to have its parameter's name written out.
pub fn Place.address(self) -> Href {
  match @parameter() {
    :pair => "?pair={@code()}"
    :made => "?made={@code()}"
  }
}

pub fn named_by(name: Str, code: Str) -> Place? {
  place = try parse(code)
  if place.parameter().name == name { place } else { none }
}

pub fn parse(code: Str) -> Place? {
  if link.parse(code) is some(it) { return :made(it) }
  (first, second) = code.cut('-')
  if second is some(number) {
    :sea(try Temper.from_name(first), try wanderers.Number.of(try number.to_int()))
  } else {
    :colony(try colony.Number.of(try first.to_int()))
  }
}

// Each place has an address that leads back to it, and so no two share one.
pub proof fn code_reads_back(place: Place) {
  claim parse(place.code()) == place and named_by(place.parameter().name, place.code()) == place

  if place is :made(it) { link.code_reads_back(it) }
}

// Links with the same rows lead to the same pair.
pub fn Place.is_same_pair(self, other: Place) -> Bool {
  if self is :made(mine) and other is :made(theirs) {
    mine.pair.opening == theirs.pair.opening
  } else {
    self == other
  }
}

// For a made pair this takes a search, and so up to a few seconds.
pub fn Place.reunion(self) -> Reunion {
  claim if self is :colony(number) { result == colony.reunions[number - 1] }
  claim if self is :sea(temper, number) { result == wanderers.meet(temper, number) }
  claim if self is :made(it) { result == made.meet(it) }

  match self {
    :colony(number) => colony.numbered(number)
    :sea(temper, number) => wanderers.meet(temper, number)
    :made(it) => made.meet(it)
  }
}

// A made pair's rows take no search.
pub fn Place.opening(self) -> Duet {
  if self is :made(it) { it.pair.opening } else { @reunion().pair.opening }
}

// What the pair is called in the middle of a sentence.
pub fn Place.mention(self) -> Text {
  match self {
    :colony(number) => "pair {number}"
    :sea(temper, number) => "{temper.name} no. {number}"
    :made(it) => made.couple_for(it.pair.opening).title()
  }
}

pub fn Place.label(self) -> Text {
  match self {
    :colony(number) => "Pair {number} of {colony.size}"
    :sea(temper, number) => "{temper.label} wanderers no. {number}"
    :made(_) => "A made pair"
  }
}
