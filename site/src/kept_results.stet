// Keeps each pair's best result. Those of the colony and the sea are saved here, and a made pair's
// is handed on to your_pairs.stet.
import page
import storage
import ./encounter { Encounter }
import ./progress { Progress, read_from }
import ./voyage
import ./your_pairs

// A slot is given its key by these names, or Stet couldn't check that what's saved still opens.
const saved_key = "albatross-duet.progress"
const spare_key = "albatross-duet.spare"

// Each result is saved twice. A browser that's killed can lose the latest writes to `saved`.
// `spare` outlasts that, but it lacks the results from before there was one.
table Backing | area: page.StorageArea | key: Str {
  saved       | :local                 | saved_key
  spare       | :unsent                | spare_key
}

live saved = storage.slot(saved_key, Progress(), from_text: read_from, area: Backing.saved.area)

live spare = storage.slot(
  spare_key,
  Progress(),
  from_text: read_from,
  area: Backing.spare.area,
  shows_notice: false,
)

pub live progress = @saved.value.combined_with(@spare.value)

// The best count of the pair that's being played. Neither store has one for the other's pairs.
pub live best_here = if voyage.here is some(it) {
  @progress.best_at(it) else your_pairs.best_here
} else {
  none
}

// Credits the game if it's a match. A made pair joins "Your pairs" even if it isn't. Returns false
// if the browser wouldn't have it.
pub fn record(met: Encounter) -> Bool {
  if met.place is :made(link) { return your_pairs.record(link, met.rehearsal) }
  not met.rehearsal.duet.is_matched() or record_match(met)
}

// Returns false unless storage then has this result or a better one.
pub fn record_match(met: Encounter) -> Bool {
  @saved.change(it => it.credit(met))
  @spare.change(it => it.credit(met))
  retry(@saved)
  retry(@spare)
  in_storage().best_at(met.place) is some(count) and count <= met.rehearsal.lessons.size
}

// Once a slot has failed, `change` goes on failing if another tab has saved since.
fn retry(slot: storage.slot<Progress>) {
  if slot.has_failed { slot.set(@progress.combined_with(in_storage())) }
}

// `progress` can't tell this. A slot that has failed shows the change that it couldn't save, and
// takes no other tab's.
fn in_storage() -> Progress { Backing.saved.stored().combined_with(Backing.spare.stored()) }

fn Backing.stored(self) -> Progress { read_from(Storage.get(@area, @key) else "") else Progress() }
