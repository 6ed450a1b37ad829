// The twenty pairs of the voyage, in the order they're met.
import ./duet { Duet }
import ./gesture { Gesture }
import ./lesson { Lesson, add, drop }
import ./pair { Pair }
import ./reunion { Reunion, Shore }

pub const reunions: List<Reunion> = [
  Reunion {
    shore: :midway,
    names: ("Kai", "Nalu"),
    tip: "Listen to them clash, then make the rows the same.",
    opening_tip: "Dropping one gesture will do it.",
    pair: solved(
      [:bow, :sway, :clack, :clack, :moo, :sway, :flap, :moo],
      [:bow, :clack, :sway, :clack, :moo, :flap, :moo],
      [drop(:sway)],
    ),
  },
  Reunion {
    shore: :midway,
    names: ("Lani", "Koa"),
    tip: "To turn a gesture into a call, add the call before it. Then drop the gesture.",
    pair: solved(
      [:bow, :clack, :bow, :sway, :moo],
      [:moo, :clack, :moo, :sway, :bow],
      [add(:moo, :bow), drop(:bow)],
    ),
  },
  Reunion {
    shore: :midway,
    names: ("Makani", "Hoku"),
    tip: "One gesture can stand for a whole phrase. Teach the calls in the order they're sung.",
    pair: solved(
      [:moo, :whinny, :clack, :moo, :sway, :bow],
      [:bow, :clack, :moo, :sway, :moo, :whinny],
      [add(:moo, :bow), add(:whinny, :bow), drop(:bow)],
    ),
  },
  Reunion {
    shore: :midway,
    names: ("Pua", "Keoni"),
    tip: "Some gestures stand for a call, and some for nothing at all.",
    pair: solved(
      [:clack, :moo, :sway, :bow, :sway, :clack],
      [:moo, :whinny, :bow, :whinny],
      [drop(:clack), add(:whinny, :sway), drop(:sway)],
    ),
  },
  Reunion {
    shore: :midway,
    names: ("Moana", "Ikaika"),
    tip: "Look at how the dances end, as well as how they begin.",
    pair: solved(
      [:bow, :clack, :sway, :bow, :clack, :moo],
      [:whinny, :clack, :sway, :bow, :clack, :sway],
      [add(:whinny, :bow), drop(:bow), add(:moo, :sway), drop(:sway)],
    ),
  },
  Reunion {
    shore: :espanola,
    names: ("Luz", "Mateo"),
    pair: solved(
      [:flap, :whistle, :clack, :bow, :moo, :whistle, :whinny],
      [:moo, :whistle, :whinny, :whistle, :clack, :bow, :flap],
      [add(:moo, :flap), add(:whistle, :flap), add(:whinny, :flap), drop(:flap)],
    ),
  },
  Reunion {
    shore: :espanola,
    names: ("Sol", "Inés"),
    tip: "You can add a plain gesture too, and then teach both in one go.",
    pair: solved(
      [:bow, :sway, :flap, :sway, :moo, :sway, :bow],
      [:flap, :sway, :whistle, :sway, :moo, :sway, :flap],
      [add(:flap, :bow), drop(:bow), add(:whistle, :flap), drop(:flap)],
    ),
  },
  Reunion {
    shore: :espanola,
    names: ("Brisa", "Nico"),
    pair: solved(
      [:sway, :clack, :moo, :clack, :sway],
      [:bow, :whinny, :clack, :bow, :clack, :bow, :whinny],
      [add(:moo, :bow), drop(:bow), add(:moo, :sway), add(:whinny, :sway), drop(:sway)],
    ),
  },
  Reunion {
    shore: :espanola,
    names: ("Alba", "Tomás"),
    pair: solved(
      [:clack, :flap, :sway, :clack, :flap, :whinny],
      [:bow, :moo, :flap, :sway, :clack, :flap, :bow],
      [add(:whinny, :bow), drop(:bow), add(:whinny, :clack), add(:moo, :clack), drop(:clack)],
    ),
  },
  Reunion {
    shore: :espanola,
    names: ("Marina", "Paz"),
    pair: solved(
      [:whinny, :sway, :clack, :whistle, :clack, :sway],
      [:flap, :sway, :clack, :whistle, :clack, :moo, :flap],
      [add(:moo, :sway), add(:flap, :sway), drop(:sway), add(:whinny, :flap), drop(:flap)],
    ),
  },
  Reunion {
    shore: :taiaroa,
    names: ("Aroha", "Tama"),
    pair: solved(
      [:sway, :flap, :clack, :whinny, :clack, :sway, :flap],
      [:flap, :clack, :whinny, :clack, :whistle, :moo, :whistle],
      [drop(:sway), add(:whistle, :flap), add(:moo, :flap), add(:whistle, :flap), drop(:flap)],
    ),
  },
  Reunion {
    shore: :taiaroa,
    names: ("Marama", "Manu"),
    pair: solved(
      [:whistle, :moo, :bow, :sway, :flap, :sway, :bow],
      [:flap, :whistle, :whinny, :sway, :flap, :sway, :whistle, :whinny],
      [
        add(:whistle, :bow), add(:whinny, :bow), drop(:bow), add(:whistle, :flap), add(:moo, :flap),
        drop(:flap),
      ],
    ),
  },
  Reunion {
    shore: :taiaroa,
    names: ("Kiri", "Rangi"),
    pair: solved(
      [:flap, :sway, :bow, :sway, :moo, :whistle, :flap],
      [:whinny, :moo, :sway, :bow, :sway, :bow, :whinny, :moo],
      [
        add(:moo, :bow), add(:whistle, :bow), drop(:bow), add(:whinny, :flap), add(:moo, :flap),
        drop(:flap),
      ],
    ),
  },
  Reunion {
    shore: :taiaroa,
    names: ("Hine", "Tai"),
    tip: "When one gesture's phrase contains another's, a single lesson can lend all of it.",
    pair: solved(
      [:whinny, :flap, :whinny, :clack, :bow, :bow],
      [:bow, :whinny, :moo, :whinny, :clack, :whinny, :flap],
      [
        add(:moo, :flap), add(:flap, :bow), drop(:bow), add(:whinny, :flap), add(:moo, :flap),
        drop(:flap),
      ],
    ),
  },
  Reunion {
    shore: :taiaroa,
    names: ("Anahera", "Wiremu"),
    pair: solved(
      [:whistle, :moo, :bow, :flap, :clack, :bow],
      [:bow, :sway, :whistle, :flap, :clack, :whistle, :sway, :whistle],
      [
        add(:whistle, :bow), add(:sway, :bow), add(:whistle, :bow), drop(:bow), add(:moo, :sway),
        drop(:sway),
      ],
    ),
  },
  Reunion {
    shore: :south_georgia,
    names: ("Ingrid", "Ernest"),
    pair: solved(
      [:clack, :sway, :flap, :moo, :bow, :sway],
      [:whistle, :sway, :flap, :moo, :bow, :clack, :moo, :whinny],
      [
        add(:whistle, :clack), drop(:clack), add(:whistle, :sway), add(:moo, :sway),
        add(:whinny, :sway), drop(:sway),
      ],
    ),
  },
  Reunion {
    shore: :south_georgia,
    names: ("Freya", "Tom"),
    pair: solved(
      [:bow, :moo, :clack, :flap, :bow, :bow, :clack, :clack],
      [:moo, :sway, :flap, :moo, :sway, :clack, :whinny],
      [
        add(:moo, :bow), add(:whinny, :bow), drop(:bow), drop(:clack), add(:whinny, :sway),
        add(:moo, :sway), drop(:sway),
      ],
    ),
  },
  Reunion {
    shore: :south_georgia,
    names: ("Solveig", "Frank"),
    pair: solved(
      [:clack, :whistle, :bow, :bow, :clack, :sway],
      [:sway, :bow, :bow, :sway, :moo, :whinny, :whistle],
      [
        add(:clack, :sway), add(:sway, :clack), add(:moo, :clack), add(:whinny, :clack),
        drop(:clack), add(:whistle, :sway), drop(:sway),
      ],
    ),
  },
  Reunion {
    shore: :south_georgia,
    names: ("Astrid", "Leif"),
    pair: solved(
      [:sway, :whinny, :whistle, :sway, :clack, :flap],
      [:whistle, :flap, :whinny, :flap, :sway, :clack, :whinny, :whistle],
      [
        add(:whistle, :sway), add(:flap, :sway), add(:whinny, :sway), drop(:sway),
        add(:whinny, :flap), add(:whistle, :flap), drop(:flap),
      ],
    ),
  },
  Reunion {
    shore: :south_georgia,
    names: ("Tove", "Nils"),
    pair: solved(
      [:clack, :flap, :clack, :whistle, :bow, :whistle, :whinny],
      [:moo, :whistle, :whistle, :moo, :flap, :clack, :whistle, :bow, :flap],
      [
        add(:moo, :clack), add(:whistle, :clack), add(:whistle, :clack), add(:moo, :clack),
        drop(:clack), add(:whistle, :flap), add(:whinny, :flap), drop(:flap),
      ],
    ),
  },
]

// Pairs are numbered from 1. Saved progress goes by these numbers, so add new pairs at the end.
pub const size = 20
pub type Number = Int where 1 <= it <= size
pub const numbers: List<Number> = List.filled_by(size, index => Number(index + 1))

pub fn numbered(number: Number) -> read Reunion { reunions[number - 1] }

// This runs at build time, so a pair with a wrong solution stops the build.
fn solved(upper: [Gesture], lower: [Gesture], solution: [Lesson]) -> Pair {
  Pair.of(Duet { upper, lower }, solution) else panic("a pair's solution doesn't work")
}
