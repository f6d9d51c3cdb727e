// Reads the game's sentences as a player would, so that a test checks what they really say.

const number_words: List<Text> = ["zero", "one", "two", "three", "four", "five", "six"]

// If the text has this sentence, this returns the numbers that stand for its #s, whether they're in
// digits or in words.
pub fn numbers_in(text: Str, sentence: Str) -> List<Int>? {
  text.split('.')
    .list()
    .flat_map(part => part.split('!').list())
    .filter_map(part => matched(part, sentence))
    .first()
}

fn matched(said: Str, sentence: Str) -> List<Int>? {
  (words, pattern) = (plain_words(said), plain_words(sentence))
  if words.size != pattern.size { return none }
  var numbers = List<Int>()
  for i, word in words {
    if pattern[i] == "#" {
      numbers.push(word.to_int() else try number_words.find(word))
    } else if word != pattern[i] {
      return none
    }
  }

  numbers
}

fn plain_words(text: Str) -> List<Text> {
  text.lower_ascii()
    .replace(",", "")
    .replace("?", "")
    .trim()
    .split(' ')
    .list()
    .map(word => copy word)
}

test "a sentence is read only if it's there word for word" {
  expect numbers_in("Look! Two and 12 make more. Go on.", "# and # make more") == [2, 12]
  expect numbers_in("Two and 12 make more, or less.", "# and # make more") is none
  expect numbers_in("Two and some make more.", "# and # make more") is none
}
