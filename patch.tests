type Word = red | green | blue
type Change = write(Word, u8) | remove(Word)

// Makes a change, and returns the patch that takes it back.
fn make(edit map: Map<Word, u8>, change: Change) -> MapPatch<Word, u8> {
  match change {
    :write(word, value) => {
      undo = before_writing(map, [word])
      map[word] = value
      undo
    }
    :remove(word) => {
      undo = before_removing(map, [word])
      map.swap_remove(word)
      undo
    }
  }
}

test "a patch takes back any changes, and then brings them back" (
  before: Map<Word, u8>,
  changes: List<Change>,
) {
  var map = copy before, patch = MapPatch<Word, u8>()
  for change in changes { absorb(edit patch, make(edit map, change)) }
  after = copy map
  for expected in [before, after] {
    expect patch.all((word, entry) => entry.is_present == map.has(word))
    exchange(edit patch, edit map)
    expect map == expected
  }
}

test "a patch keeps only a key's first value, and nothing of a key that came and went" {
  var map = Map<Word, u8>.of_pairs([(:red, 1)]), patch = MapPatch<Word, u8>()
  changes: List<Change> = [
    :write(:red, 2),
    :write(:blue, 3),
    :write(:red, 4),
    :remove(:blue),
    :remove(:green),
  ]
  for change in changes { absorb(edit patch, make(edit map, change)) }
  expect patch.keys() == [:red] and patch[:red].value == 1
}
