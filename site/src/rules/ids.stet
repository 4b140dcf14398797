// Lists whose items are told apart by their ids.

pub fn unused_id(ids: [Int]) -> Int {
  claim not ids.has(result)
  claim never panics

  // A backup that was edited by hand can have any id, even the largest.
  if (ids.max() else 0).checked_add(1) is some(next) { return next }

  // No list has enough ids for this to wrap.
  var id = 1
  while ids.has(id) { id = id +% 1 }
  id
}

// Replaces the item that has the same id, or else adds this one at the end.
pub fn put<T>(edit items: List<T>, take item: T, id_of: fn(T) -> Int) {
  id = id_of(item)
  if items.find_where(other => id_of(other) == id) is some(at) {
    items[at] = item
  } else {
    items.push(item)
  }
}

// Whether `items` is `earlier` with `item` in place of the first that had its id, or else at the
// end.
pub spec fn is_put<T>(items: [T], earlier: [T], item: T, id_of: fn(T) -> Int) -> Bool {
  at = earlier.find_where(it => id_of(it) == id_of(item)) else earlier.size
  items.size == max(earlier.size, at + 1)
    and identical(items[at], item)
    and every i in 0..earlier.size { i == at or identical(items[i], earlier[i]) }
}

pub fn are_distinct(ids: [Int]) -> Bool { Set.of(ids).size == ids.size }
