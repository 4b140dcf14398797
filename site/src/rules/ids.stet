// Lists whose items are told apart by their ids.

pub fn unused_id(ids: [Int]) -> Int {
  claim not ids.has(result)

  (ids.max() else 0) + 1
}

// Replaces the item that has the same id, or else adds this one at the end.
pub fn put<T>(edit items: List<T>, take item: T, id_of: fn(T) -> Int) {
  id = id_of(item)
  if items.find_where(other => id_of(other) == id) is some(at) {
    items[at] = item
  } else {
    items.push(item)
  }
}

pub fn are_distinct(ids: [Int]) -> Bool { Set.of(ids).size == ids.size }
