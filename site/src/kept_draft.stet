// Keeps the draft in `:unsent`, which outlasts a crash. A change that can't be saved yet is held
// here, until it can be or until a later draft has been kept.
import ./draft { Draft }

const storage_key = "albatross-duet.draft"

// `instead_of` is what storage had when the change was made.
data Held { text: Text, instead_of: Text? }

var held: Held? = none

// Whatever a crash took is back in storage. Until then, a save could overwrite it unseen.
pub var is_recovered = false

// The browser wouldn't keep a change.
pub live has_failed = @is_recovered and @held is not none

// Storage takes its calls in order, so any that waits is answered only after the recovery.
// test/crash.mjs depends on that too.
task recover {
  _ = await Storage.get_file(storage_key)
  @is_recovered = true
  drop_overtaken()
  save_held()
}

// An earlier release kept its draft in `:local`, which is only ever read.
pub fn latest() -> Draft {
  drop_overtaken()
  text = @held?.text else Storage.get(:unsent, storage_key) else Storage.get(:local, storage_key)
  draft.read_from(text else "") else Draft()
}

pub fn keep(changed: Draft) {
  @held = Held { text: changed.text(), instead_of: Storage.get(:unsent, storage_key) }
  if @is_recovered { save_held() }
}

fn drop_overtaken() {
  if @held is some(it) and it.instead_of != Storage.get(:unsent, storage_key) { @held = none }
}

pub fn save_held() {
  claim before Storage.set(_, key, _) { key == storage_key }

  if @held is some(it) and Storage.set(:unsent, storage_key, it.text) { @held = none }
}
