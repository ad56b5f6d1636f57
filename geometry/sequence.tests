type Place = Int where 0 <= it <= 100
type Length = Int where 0 <= it <= 300

// Replaces some items with new ones, starting this many percent of the way along.
type Splice { start: Place, removed: Length, added: Length }

test "a sequence has what a plain list does, and a splice leaves the original alone" (
  splices: [Splice; 12],
) {
  var sequence = Sequence<Int>.of([]), list = List<Int>()
  for step, splice in splices {
    start = list.size * splice.start / 100
    end = min(start + splice.removed, list.size)
    patch = List.filled_by(splice.added, i => 1_000 * step + i)
    spliced = sequence.spliced(start, end, patch)
    expect sequence.listed() == list

    list.replace_range(start, end, patch)
    sequence = spliced
    expect sequence.listed() == list
  }
}

test "a sequence stays shallow wherever it grows" {
  place = each(0, 33, 50, 100)
  var sequence = Sequence<Int>.of([])
  for i in 0..10_000 {
    sequence = sequence.spliced(i * place / 100, i * place / 100, [i])
  }

  expect sequence.size == 10_000 and sequence.height <= 14
}

fn Sequence.listed(self) -> List<T> { List.filled_by(@size, index => @at(index)) }
