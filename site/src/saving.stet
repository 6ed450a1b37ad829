// What's saved after a move, and by which of the files that keep things.
import ./kept_games
import ./kept_results
import ./maker
import ./play { Play }

// Returns false if the browser wouldn't have all of a pair's move. kept_draft.stet holds on to a
// solution that it can't save, and has a warning of its own.
pub fn after_move(play: Play) -> Bool {
  match play {
    :encounter(met) => {
      is_game_kept = kept_games.keep(met)
      is_result_kept = kept_results.record(met)
      is_game_kept and is_result_kept
    }

    // Of unplaced rows, only a draft that's being taught takes moves.
    :unplaced(_, taught) => {
      if taught.is_won() { maker.learn_from(taught) }
      true
    }
  }
}
