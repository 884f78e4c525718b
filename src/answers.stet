// Comparing what a team typed with a riddle's answers. wording.stet sets this beside the other ways
// of comparing text.
import text_search
import unicode
import ./riddle_rows { Manuscript }
import ./wording

pub fn is_right(written: Manuscript, guess: Str) -> Bool {
  // Whatever an organizer wrote, the riddle can be solved.
  claim if guess == written.answer { result }

  are_same(written.answer, guess) or written.other_answers.any(answer => are_same(answer, guess))
}

// Capitals, accents, punctuation, spaces and a leading "a", "an" or "the" make no difference.
pub fn are_same(first: Str, second: Str) -> Bool {
  claim if first == second { result }

  others = readings(second)
  readings(first).any(reading => others.any(other => agree(reading, other)))
}

// What's typed between two digits. Lone punctuation matters, so that 3.5 isn't 35. A comma or a
// space is `loose`, and agrees with either, so that 1,000 is 1000 and 3 - 5 is 3-5.
type Gap = touching | punctuated | loose

// A character that counts, and the gap before it.
data Sign { char: Char, gap: Gap = :loose }

fn agree(one: [Sign], other: [Sign]) -> Bool {
  if one.size != other.size { return false }
  for i, sign in one {
    if sign.char != other[i].char { return false }
    if (sign.gap, other[i].gap) is (:touching, :punctuated) | (:punctuated, :touching) {
      return false
    }
  }

  true
}

// There's no telling the article of "A goat" from the initial of "A. A. Milne", so an answer that
// starts with one is read both with and without it.
fn readings(answer: Str) -> List<List<Sign>> {
  folded = text_search.fold(answer)
  from_first_word = unicode.split_prefix_where(folded, c => not is_visible_letter(c)).1
  (first_word, rest) = unicode.split_prefix_where(from_first_word, is_visible_letter)
  if first_word is "a" | "an" | "the" {
    if rest.chars.any(is_visible_letter) { return [signs_of(folded), signs_of(rest)] }
    if rest.chars.any(is_symbol) { return [signs_of(rest)] }
  }

  [signs_of(folded)]
}

// An answer with no letters, such as "🐐", goes by its symbols, or else by its punctuation.
fn signs_of(text: Str) -> List<Sign> {
  if text.chars.any(is_visible_letter) { return letters_of(text) }
  has_symbol = text.chars.any(is_symbol)
  text.chars
    .filter(c => if has_symbol { is_symbol(c) } else { unicode.is_punctuation_or_symbol(c) })
    .map(char => Sign { char })
}

fn letters_of(text: Str) -> List<Sign> {
  var kept = List<Sign>(), gap = Gap.touching
  for char in text.chars {
    if is_visible_letter(char) {
      is_in_number = char.is_digit() and kept.last()?.char.is_digit() == true
      kept.push(Sign { char, gap: if is_in_number { gap } else { :loose } })
      gap = :touching
    } else {
      is_punctuation = unicode.is_punctuation_or_symbol(char) and char != ','
      gap = if is_punctuation and gap == :touching { :punctuated } else { :loose }
    }
  }

  kept
}

// Digits count too. An answer still has its invisible characters, which wording.stet takes out
// first, and the one that follows many emoji would otherwise pass for a letter.
fn is_visible_letter(c: Char) -> Bool {
  wording.is_letter_or_digit(c) and not unicode.is_default_ignorable(c)
}

// An emoji that's newer than the library is unassigned.
fn is_symbol(c: Char) -> Bool {
  unicode.category(c) is :math_symbol | :currency_symbol | :modifier_symbol | :other_symbol
    | :private_use | :unassigned
}

expect are_same("A goat", each("goat", " The GOAT! ", "a goat."))
expect are_same("São Paulo", "sao paulo")
expect are_same("ice cream", each("ice-cream", "icecream"))
expect are_same("Rosa's hat", "Rosa’s hat")
expect are_same("1,000", "1000")
expect are_same("🐐", " 🐐")
expect are_same("Москва", "МОСКВА")
expect not are_same("A goat", each("a", "goats", "not a goat", "goat or sheep", "?"))
expect not are_same("The", "A")
expect not are_same("3.5", "35")
expect not are_same("🐐", each("🐑", "?"))
