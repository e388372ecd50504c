// Each save leaves a spare copy under a key of its own, where no other tab can write over it. Only
// a tab that has read a spare removes it, so there's usually just one.
import json
import ./rules/saved { Saved, Stamp }

const prefix = "picture/"

fn keys() -> List<Text> { Storage.keys(:local).filter(key => key.starts_with(prefix)) }

fn is_heard_by(key: Str, saved: Saved) -> Bool {
  (author, some(digits)) = key[prefix.size..].cut('/') else return false
  digits.to_int() is some(number) and Stamp { author, number }.is_among(saved.heard)
}

// The saves that this one was written over without hearing of them.
pub fn unheard_by(saved: Saved) -> List<Saved> {
  keys()
    .filter(key => not is_heard_by(key, saved))
    .filter_map(key => json.try_decode<Saved>(try Storage.get(:local, key)))
}

pub fn drop_all() {
  for key in keys() { _ = Storage.set(:local, key, none) }
}

// If there's no room for all of it, the spare leaves out the oldest rumors, which other tabs are
// the likeliest to have.
pub fn keep(stamp: Stamp, take spare: Saved) {
  while not Storage.set(:local, "{prefix}{stamp.author}/{stamp.number}", json.encode(spare)) {
    if spare.rumors.is_empty() { return }
    spare.rumors.remove_range(0, spare.rumors.size.ceil_div(2))
  }
}
