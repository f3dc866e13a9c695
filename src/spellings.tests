// For tests that try every short text.

// Every text that's spelled with one to `max_letters` of these, shortest first.
pub fn every_spelling(alphabet: [Str], max_letters: Int) -> List<Text> {
  var all = List<Text>(), longest: List<Text> = [""]
  for _ in 0..max_letters {
    longest = longest.flat_map(text => alphabet.map(next => "{text}{next}"))
    all.extend(longest)
  }

  all
}

expect every_spelling(["a", "b"], max_letters: 2) == ["a", "b", "aa", "ab", "ba", "bb"]
