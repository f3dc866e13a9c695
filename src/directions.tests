import ./pickpath/pickpath { Pick }
import ./spellings { every_spelling }

fn directions_to_pick(items: [Str]) -> Text {
  picks = items.map(item => Pick { aisle: 1, depth: 0, item })
  step = Step { from: :depot, to: :depot, along: :front, length: 0, picks }
  describe(Route { steps: [step], length: 0 })
}

test "two lists of items that look different never get the same directions" {
  // A | ends a name, and `mark` can't be seen.
  mark = "\u{200f}"
  alphabet = ["a", ",", " ", "\"", mark, "|"]
  var meanings = Map<Text, Text>()
  for list in every_spelling(alphabet, max_letters: 6) {
    as_seen = list.replace(mark, "")
    if as_seen.split('|').any(item => item.is_blank()) { continue }

    meaning = meanings.get_or_insert(directions_to_pick(list.split('|').list()), as_seen)
    expect meaning == as_seen
  }
}
