// A term for claims about lists. None of it is compiled.

pub spec fn has_no_repeats<Item: Exact + Equal>(items: [Item]) -> Bool {
  every j in 0..items.size {
    every i in 0..j { items[i] != items[j] }
  }
}
