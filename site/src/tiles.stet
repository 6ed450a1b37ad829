// A row as it's drawn just after a lesson, so that what came and went can be animated.
import ./gesture { Gesture }
import ./lesson { Lesson }

pub type Fate = kept | added | dropped

// `beat` is the tile's place in the new row. A dropped tile has that of the tile after it.
pub data Tile { gesture: Gesture, beat: Int, fate: Fate = :kept }

pub fn unchanged(row: [Gesture]) -> List<Tile> {
  List.filled_by(row.size, beat => Tile { gesture: row[beat], beat })
}

pub fn changed_by(lesson: Lesson, row: [Gesture]) -> List<Tile> {
  var tiles = List<Tile>(), beat = 0
  for gesture in row {
    outcome = lesson.apply([gesture])
    if outcome.is_empty() { tiles.push(Tile { gesture, beat, fate: :dropped }) }
    for part in outcome {
      tiles.push(Tile { gesture: part, beat, fate: if part == gesture { :kept } else { :added } })
      beat += 1
    }
  }

  tiles
}
