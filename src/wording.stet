// Whether two texts say the same to a reader, however they were typed. Accents count here.
import unicode

// Two names have the same key if they differ only in capitals, spacing and invisible characters.
pub fn name_key(name: Str) -> Text {
  unicode.split_where(as_seen(name), c => c.is_space() or c == blank_braille).join("")
}

// Unicode calls this a symbol, but it's drawn as a space.
const blank_braille = '\u{2800}'

// Whether the text has all of the clue's words, whole, together and in order. A clue of one or two
// words isn't looked for.
pub fn quotes(text: Str, clue: Str) -> Bool {
  (seen_text, seen_clue) = (as_seen(text), as_seen(clue))
  if word_count(seen_clue) < 3 { return false }

  // Only the two ends have to fall between words, so "ice cream" is found in "icecream".
  (pieces, sought) = (pieces_of(seen_text), pieces_of(seen_clue).join(""))
  for start in 0..pieces.size {
    if opens_with(pieces[start..], sought) { return true }
  }

  false
}

fn opens_with(pieces: [Text], sought: Str) -> Bool {
  var rest = sought
  for piece in pieces {
    rest = rest.strip_prefix(piece) else return false
    if rest.is_empty() { return true }
  }

  false
}

// The runs of letters and digits.
fn pieces_of(text: Str) -> List<Text> {
  unicode
    .split_where(text, c => not is_letter(c))
    .filter(it => not it.is_empty())
    .map(it => Text(it))
}

fn word_count(text: Str) -> Int {
  var count = 0, last: Char = ' ', before_last: Char = ' '
  for char in text.chars {
    is_in_word = is_letter(last) or are_joined(before_last, last, char)
    if is_letter(char) and not is_in_word { count += 1 }
    (before_last, last) = (last, char)
  }

  count
}

// "Rosa's", "well-known", "U.S.A." and "1,000" are each one word.
fn are_joined(before: Char, mark: Char, after: Char) -> Bool {
  if mark is ',' | ':' | '/' { return before.is_digit() and after.is_digit() }
  is_letter(before) and mark is '\'' | '’' | '-' | '\u{2010}' | '\u{2011}' | '.'
}

fn is_letter(c: Char) -> Bool {
  unicode.is_word_char(c) or unicode.category(c) == :other_number
}

// Leaves out invisible characters, and the difference between capitals and small letters.
fn as_seen(text: Str) -> Text {
  var visible = ""
  for char in text.chars {
    if not is_invisible(char) { visible.push_char(char) }
  }

  // Folding alone would keep the Turkish ı apart from its capital I, and İ apart from i.
  folded = unicode.fold_full(unicode.upper(unicode.nfd(visible)))
  unicode.nfc(folded.replace("i\u{307}", "i"))
}

fn is_invisible(c: Char) -> Bool {
  unicode.is_default_ignorable(c)
    or (unicode.category(c) is :control | :format and not c.is_space())
}
