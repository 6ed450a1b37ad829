// The ids of the elements that a handler may move the focus to, from whichever file it's in.

// The gestures that a lesson can work on.
pub const targets_id = "targets"

// What the page says of a match.
pub const result_id = "result"

// The button of the draft's marked place.
pub const mark_id = "mark"
