// The copies of saved text that couldn't be read, which are kept until the cook dismisses them.
import storage

// A slot makes such a copy before it saves over one. The first is under this key, and the later
// ones add ".2", ".3" and so on.
const first_key = "kitchen.unread"

pub var has_copies = not numbers().is_empty()

live other_tabs = storage.watch(first_key, on.outside_change: read_again())

pub fn read_again() { @has_copies = not numbers().is_empty() }

fn key_of(number: Int) -> Text {
  if number == 1 { first_key } else { "{first_key}.{number}" }
}

fn number_of(key: Str) -> Int? {
  if key == first_key { 1 } else { key.strip_prefix("{first_key}.")?.to_int() }
}

fn numbers() -> List<Int> { Storage.keys(:local).filter_map(key => number_of(key)) }

pub fn newest() -> Text? { Storage.get(:local, key_of(try numbers().max())) }

// The slot won't copy a text that it has copied before, which would leave an older one as the
// newest.
pub fn keep(text: Str) {
  if newest() == text { return }

  // If there's no room, the slot doesn't save over the text either.
  _ = Storage.set(:local, key_of((numbers().max() else 0) + 1), text)
  read_again()
}

pub fn erase() {
  for number in numbers() { _ = Storage.set(:local, key_of(number), none) }
  read_again()
}
