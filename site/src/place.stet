// Which pair is meant, and how that's written in the page's address.
import ./colony
import ./reunion { Reunion }
import ./wanderers { Temper }

pub type Place = colony(colony.Number) | sea(Temper, wanderers.Number)

// Such as "7", or "lively-42".
pub fn Place.code(self) -> Text {
  match self {
    :colony(number) => "{number}"
    :sea(temper, number) => "{temper.name}-{number}"
  }
}

pub fn parse(code: Str) -> Place? {
  (first, second) = code.cut('-')
  if second is some(number) {
    :sea(try Temper.from_name(first), try wanderers.Number.of(try number.to_int()))
  } else {
    :colony(try colony.Number.of(try first.to_int()))
  }
}

// Each place has an address that leads back to it, and so no two share one.
pub proof fn code_reads_back(place: Place) { claim parse(place.code()) == place }

pub fn Place.reunion(self) -> Reunion {
  claim if self is :colony(number) { result == colony.reunions[number - 1] }
  claim if self is :sea(temper, number) { result == wanderers.meet(temper, number) }

  match self {
    :colony(number) => colony.numbered(number)
    :sea(temper, number) => wanderers.meet(temper, number)
  }
}

pub fn Place.label(self) -> Text {
  match self {
    :colony(number) => "Pair {number} of {colony.size}"
    :sea(temper, number) => "{temper.label} wanderers no. {number}"
  }
}
