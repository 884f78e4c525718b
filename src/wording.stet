// Whether two texts are the same. There are five ways of telling, and they differ on purpose. An x
// means that a difference of that kind makes two texts differ. wording.tests checks each column.
//
//                                 answers.are_same  quotes  person_key  clue_key  branch_key
//   an accent                                         x         x          x          x
//   punctuation                                                 x          x          x
//   a space, or none                                                       x          x
//   a control character                                                    x          x
//   the Turkish ı for capital I                                            x          x
//   any other capital                                                      x
//   one space, or two                                                                 x
//   an invisible character                                                            x
//
// Answers are the most lenient, and have rules for articles and numbers too, in answers.stet.
import unicode

// Nobody should be able to pass for someone else by a difference that a reader wouldn't notice.
pub fn person_key(name: Str) -> Text {
  unicode.split_where(visible_and_caseless(name), c => c.is_space() or c == blank_braille).join("")
}

// Unicode calls this a symbol, but it's drawn as a space.
const blank_braille = '\u{2800}'

// Only organizers name branches, so this just has to stop one from being added twice.
pub fn branch_key(name: Str) -> Text { unicode.name_key(name) }

// A clue's words. Capitals and accents count, since a clue may turn on one.
pub fn clue_key(text: Str) -> List<Text> {
  var visible = ""
  for char in text.chars {
    if not unicode.is_default_ignorable(char) { visible.push_char(char) }
  }

  unicode.words(visible).map(word => unicode.nfc(word))
}

// Whether the text has all of the clue's words, whole, together and in order. A clue of one or two
// words isn't looked for.
pub fn quotes(text: Str, clue: Str) -> Bool {
  (seen_text, seen_clue) = (visible_and_caseless(text), visible_and_caseless(clue))
  if word_count(seen_clue) < 3 { return false }

  // Only the two ends have to fall between words, so "ice cream" is found in "icecream".
  (pieces, sought) = (pieces_of(seen_text), pieces_of(seen_clue).join(""))
  for start in 0..pieces.size {
    if opens_with(pieces[start..], sought) { return true }
  }

  false
}

fn opens_with(pieces: [Text], sought: Str) -> Bool {
  var rest = sought
  for piece in pieces {
    rest = rest.strip_prefix(piece) else return false
    if rest.is_empty() { return true }
  }

  false
}

// The runs of letters and digits.
fn pieces_of(text: Str) -> List<Text> {
  unicode
    .split_where(text, c => not is_letter_or_digit(c))
    .filter(it => not it.is_empty())
    .map(it => Text(it))
}

fn word_count(text: Str) -> Int {
  var count = 0, last: Char = ' ', before_last: Char = ' '
  for char in text.chars {
    is_in_word = is_letter_or_digit(last) or are_joined(before_last, last, char)
    if is_letter_or_digit(char) and not is_in_word { count += 1 }
    (before_last, last) = (last, char)
  }

  count
}

// "Rosa's", "well-known", "U.S.A." and "1,000" are each one word.
fn are_joined(before: Char, between: Char, after: Char) -> Bool {
  if between is ',' | ':' | '/' { return before.is_digit() and after.is_digit() }
  is_letter_or_digit(before) and between is '\'' | '’' | '-' | '\u{2010}' | '\u{2011}' | '.'
}

// This takes in fractions.
pub fn is_letter_or_digit(c: Char) -> Bool {
  unicode.is_word_char(c) or unicode.category(c) == :other_number
}

fn visible_and_caseless(text: Str) -> Text {
  var visible = ""
  for char in text.chars {
    if not is_invisible_or_control(char) { visible.push_char(char) }
  }

  // Folding alone would keep the Turkish ı apart from its capital I, and İ apart from i.
  folded = unicode.fold_full(unicode.upper(unicode.nfd(visible)))
  unicode.nfc(folded.replace("i\u{307}", "i"))
}

fn is_invisible_or_control(c: Char) -> Bool {
  unicode.is_default_ignorable(c)
    or (unicode.category(c) is :control | :format and not c.is_space())
}
