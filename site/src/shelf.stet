// Where the picture and its spares are kept in the browser's storage.
import json
import storage
import ./rules/edition { SavedEdition, Spare, Stamp }

// Every key that's used here starts with this one.
pub const picture_key = "picture"

// A spare's key goes on with its save's stamp, so no other tab can write over it. Only a tab that
// has read a spare removes it, so there's usually just one.
const spare_prefix = "{picture_key}/"

live slot = storage.slot(picture_key, SavedEdition {})
pub live has_failed = @slot.has_failed

// The save for the page to open with.
pub fn first_save() -> SavedEdition { @slot.value }

// The slot misses another tab's save while this one is frozen, or after a save of its own has
// failed. In that second case its `change` would never save again, so the storage is read directly.
pub fn latest_save() -> SavedEdition? {
  json.try_decode<SavedEdition>(try Storage.get(:local, picture_key))
}

// The spares of the saves that this one was written over without hearing of them.
pub fn spares_missed_by(saved: SavedEdition) -> List<Spare> {
  spare_keys()
    .filter(key => stamp_in(key)?.is_among(saved.heard) != true)
    .filter_map(key => json.try_decode<Spare>(try Storage.get(:local, key)))
}

// Stores a save and its spare, or else sets `has_failed`.
pub fn put(stamp: Stamp, take saved: SavedEdition) {
  // This save has all that the spares have, and mustn't fail for want of the room that they take.
  for key in spare_keys() { _ = Storage.set(:local, key, none) }
  @slot.set(saved)
  if not @slot.has_failed { put_spare(stamp, Spare.of(saved)) }
}

// Keeps as much of it as there's room for.
fn put_spare(stamp: Stamp, take spare: Spare) {
  while not Storage.set(:local, spare_key(stamp), json.encode(spare)) {
    if spare.newest.is_empty() { return }
    spare.halve()
  }
}

fn spare_keys() -> List<Text> {
  Storage.keys(:local).filter(key => key.starts_with(spare_prefix))
}

fn spare_key(stamp: Stamp) -> Text { "{spare_prefix}{stamp.author}/{stamp.number}" }

fn stamp_in(key: Str) -> Stamp? {
  (author, some(digits)) = key[spare_prefix.size..].cut('/') else return none
  Stamp { author, number: try digits.to_int() }
}
