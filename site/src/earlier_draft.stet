// The draft that an earlier release kept in `:local`, with its maker's solution in the same text.
// It's never written to, so that solution stays with those rows when the draft has moved on.
import json
import ./draft { KeptDraft }
import ./duet { Duet }
import ./link { Link }

pub fn rows() -> Duet? { draft.rows_in(try stored()) }

pub fn solution() -> Link? { solution_in(try stored()) }

// A solution that doesn't work is left out.
fn solution_in(text: Str) -> Link? {
  kept = try json.try_decode<KeptDraft>(text)
  Link.of(Duet { upper: kept.upper, lower: kept.lower }, kept.lessons)
}

fn stored() -> Text? { Storage.get(:local, draft.key_for(:rows)) }
