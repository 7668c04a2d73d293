// The items in their order, each once.
pub fn without_repeats<T: Equal + Copy + Owned>(items: [T]) -> List<T> {
  claim every item: T { result.has(item) == items.has(item) }

  var found = List<T>()
  for item in items {
    if not found.has(item) { found.push(item) }
  }

  found
}

expect without_repeats([3, 1, 3, 2, 1]) == [3, 1, 2]
