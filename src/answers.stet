// Comparing what a team typed with a riddle's answers.
import text_search
import unicode
import ./riddle_rows { Manuscript }

pub fn is_right(written: Manuscript, guess: Str) -> Bool {
  are_same(written.answer, guess) or written.other_answers.any(answer => are_same(answer, guess))
}

// Capitals, accents, punctuation, spaces and a leading "a", "an" or "the" make no difference.
pub fn are_same(first: Str, second: Str) -> Bool { essence(first) == essence(second) }

fn essence(answer: Str) -> Text {
  folded = text_search.fold(answer)
  var words = unicode.words(folded).map(letters_of).filter(word => not word.is_empty())

  // An answer such as "🐐" would otherwise match every other that has no letters.
  if words.is_empty() { return unicode.trim(folded) }
  if words.size > 1 and words[0] is "a" | "an" | "the" { _ = words.remove(0) }
  words.join("")
}

// A mark between two digits stays, so that 3.5 isn't 35. A comma doesn't, so that 1,000 is 1000.
fn letters_of(word: Str) -> Text {
  var kept = "", mark: Char? = none, follows_digit = false
  for c in word.chars {
    if not unicode.is_word_char(c) {
      if follows_digit and c != ',' { mark = c }
      follows_digit = false
      continue
    }

    follows_digit = c.is_digit()
    if mark.take() is some(between) and follows_digit { kept.push_char(between) }
    kept.push_char(c)
  }

  kept
}

expect are_same("A goat", each("goat", " The GOAT! ", "a goat."))
expect are_same("São Paulo", "sao paulo")
expect are_same("ice cream", each("ice-cream", "icecream"))
expect are_same("Rosa's hat", "Rosa’s hat")
expect are_same("1,000", "1000")
expect are_same("🐐", " 🐐")
expect are_same("Москва", "МОСКВА")
expect not are_same("A goat", each("a", "goats", "not a goat", "goat or sheep", "?"))
expect not are_same("The", "A")
expect not are_same("3.5", "35")
expect not are_same("🐐", each("🐑", "?"))
