// The picture that stands for a gesture: a square for a plain one, and a medal for a call.
import ./gesture { Gesture }

table glyph(gesture: Gesture) -> Str {
  :bow     => "M4 19V11a6.5 6.5 0 0 1 13 0v7 M13 14.5l4 4.5 4-4.5"
  :clack   => "M15 6L3 12l12 6 M19 12h3 M18.5 7.5l2.5-2 M18.5 16.5l2.5 2"
  :sway    => "M3 9q9 13 18 0 M2.5 14.5L3 9l5.5 1 M21.5 14.5L21 9l-5.5 1"
  :flap    => "M2 9q6-5 10 7q4-12 10-7 M4 14q2-1 3.5 1 M20 14q-2-1-3.5 1"
  :moo     => "M5 12h.1 M9 8a5.5 5.5 0 0 1 0 8 M13 5a10 10 0 0 1 0 14 M17.5 3.5a14 14 0 0 1 0 17"
  :whinny  => "M3 13l3-7 4 12 4-12 4 12 3-7"
  :whistle => "M3 19q12 1 14-13 M13 8.5L17.3 5l3.2 4.5"
}

// It's as wide as --token-size, and leaves out its name where that would be too small to read.
pub view Token(gesture: Gesture) {
  <span class="token token-{gesture.name}" class.call={gesture.is_call}>
    <svg viewBox="0 0 24 24" aria-hidden="true"><path d={glyph(gesture)}/></svg>
    <span class="name">{gesture.label}</span>
  </span>
}
