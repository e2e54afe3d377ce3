fn with_cuts(take chunks: Chunks, take reloads: List<Frames>, end: Size = 20) -> Setup {
  Setup { chunks, reloads }.with_reloads_as_cuts(end)
}

test "a cut ends its chunk, and the next size follows" {
  expect with_cuts([5, 3, 2], [6]).sizes() == [5, 1, 2, 5, 3, 2, 5]
  expect with_cuts([8], [1, 2, 19]).sizes() == [1, 1, 8, 8, 1, 8]
}

test "a cut where a chunk ends anyway changes nothing" {
  expect with_cuts([5, 3, 2], each([0], [5], [8, 8])).sizes() == [5, 3, 2, 5, 3, 2]
}

// Feeds `length` samples one at a time, as README.md says, and lists where each chunk starts.
fn boundaries(sizes: [ChunkSize], reloads: [Frames], length: Int) -> List<Int> {
  var starts = List<Int>(), left = 0
  for sample in 0..length {
    if left == 0 or reloads.has(sample) {
      left = sizes[starts.size % sizes.size]
      starts.push(sample)
    }

    left -= 1
  }

  starts
}

test "cuts give the same chunks as the reloads that they replace" (
  sizes: List<u8>,
  points: List<u8>,
  length: u8,
) {
  if sizes.is_empty() or points.is_empty() { return }
  chunks = sizes.map(size => ChunkSize(size % 40 + 1))
  reloads = points.map(at => Frames(at))
  setup = with_cuts(chunks, reloads, length)
  expect boundaries(setup.sizes(), setup.reloads, length) == boundaries(chunks, reloads, length)
}

test "cuts are printed last, and count as chunk size" {
  changes: List<Change> = [Change { at: 9, control: "mix", value: 0.5 }]
  setup = Setup { ..with_cuts([8], [3, 12]), changes }
  expect setup.describe() == "chunks of 8; mix=0.5 at 9; cut at 3; cut at 12"
  expect setup.conditions(8) == [:chunks, :changes] and not setup.is_reference(8)
}

test "each cut is one item, and of two equally simple setups, one with no cut is the simpler" {
  ranks = [
    Setup { chunks: [5] },
    with_cuts([8], [3]),
    Setup { chunks: [5], reloads: [3] },
    each(with_cuts([5], [3]), with_cuts([8], [3, 12])),
    Setup { chunks: [5, 3, 2] },
  ].map(setup => setup.complexity(8))
  for at in 1..ranks.size { expect ranks[at - 1] < ranks[at] }
}

test "cuts can be left out like sizes, and a setup that loses them all is an ordinary one" {
  setup = with_cuts([5, 3], [4, 9])
  expect setup.omissions(8).map(omission => setup.without(omission, 8)) == [
    Setup { chunks: [8] },
    with_cuts([8], [4, 9]),
    Setup { chunks: [5, 3] },
    with_cuts([3], [4, 9]),
    with_cuts([5], [4, 9]),
    with_cuts([5, 3], [9]),
    with_cuts([5, 3], [4]),
  ]
}
