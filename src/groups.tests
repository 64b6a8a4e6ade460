fn links_of(pairs: [(u32, u32)]) -> List<Link> {
  pairs.map(((black, white)) => Link { black, white })
}

test "a chain may run through other students, whichever colors they took" {
  expect label(6, links_of([(0, 2), (4, 2), (3, 1)])) == [0, 1, 0, 1, 0, 5]
}

test "one game joins two groups" {
  expect label(4, links_of([(0, 1), (2, 3)])) == [0, 0, 2, 2]
  expect label(4, links_of([(0, 1), (2, 3), (3, 1)])) == [0, 0, 0, 0]
}
