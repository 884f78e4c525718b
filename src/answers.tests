// The rule for matching, as NOTES.md states it. These build each answer from known words, and type
// it in generated ways, so what should match is known without reading the text.
import ./riddles { goat_riddle }

// Several of these run together into others, or into an article.
table Word | plain: Str | accented: Str {
  a        | "a"        | "à"
  an       | "an"       | "añ"
  the      | "the"      | "the\u{301}"
  n        | "n"        | "ń"
  t        | "t"        | "ť"
  he       | "he"       | "hë"
  go       | "go"       | "gø"
  at       | "at"       | "åt"
  goat     | "goat"     | "göât"
  koza     | "коза"     | "коза\u{301}"
}

table Break | text: Str {
  space     | " "
  spaces    | " \t "
  no_break  | "\u{a0}"
  hyphen    | "-"
  dash      | " — "
  stop      | "."
  sentence  | ". "
  comma     | ","
  quote     | "’"
  bracket   | " (“"
  question  | "?!"
}

data Typed { word: Word, is_upper: Bool, is_accented: Bool, after: Break }

type Words = List<Typed> where 1 <= it.size <= 4

data Phrase { opening: Break?, words: Words, ends_bare: Bool }

fn Phrase.text(self) -> Text {
  var text = Text(@opening?.text else "")
  for i, typed in @words {
    spelling = if typed.is_accented { typed.word.accented } else { typed.word.plain }
    text.add(if typed.is_upper { unicode.upper(spelling) } else { Text(spelling) })
    if i < @words.size - 1 or not @ends_bare { text.add(typed.after.text) }
  }

  text
}

// The model. It's given the words, and never sees how they were typed.
fn spellings(words: [Word]) -> List<Text> {
  var found: List<Text> = [words.map(word => word.plain).join("")]
  if words.size > 1 and words[0] is :a | :an | :the {
    found.push(words[1..].map(word => word.plain).join(""))
  }

  found
}

fn should_match(first: [Word], second: [Word]) -> Bool {
  spellings(first).any(spelling => spellings(second).has(spelling))
}

test "capitals, accents, spaces and punctuation make no difference" (first: Phrase, other: Phrase) {
  // These are the same words, typed in the other phrase's way.
  var second = Phrase { ..other, words: first.words }
  for i in 0..first.words.size {
    second.words[i] = Typed { ..other.words[i % other.words.size], word: first.words[i].word }
  }

  expect are_same(first.text(), second.text())
  expect are_same(first.text(), first.words.map(typed => typed.word.plain).join(""))
}

test "a leading article makes no difference to an answer" (phrase: Phrase, gap: Break) {
  article = each("a", "An", "THE")
  expect are_same(phrase.text(), "{article}{gap.text}{phrase.text()}")
  expect are_same("the {phrase.text()}", "{article}{gap.text}{phrase.text()}")
}

test "two phrases match just when the model says so" (first: Phrase, second: Phrase) {
  expect are_same(first.text(), second.text())
    == should_match(first.words.map(typed => typed.word), second.words.map(typed => typed.word))
}

test "all phrases of one or two words match just when the model says so" {
  var phrases = Word.all.map(word => List<Word>() + [word])
  for one in Word.all {
    for other in Word.all { phrases.push([one, other]) }
  }

  for first in phrases {
    for second in phrases {
      typed = (first.map(word => word.plain).join(" "), second.map(word => word.plain).join("-"))
      expect are_same(typed.0, typed.1) == should_match(first, second)
    }
  }
}

test "between digits, the only difference is that of a lone mark from nothing at all" {
  marks: [Str] = [".", ":", "/", "-", "–"]
  gaps = marks + ["", " ", ",", ", ", ". ", " - "]
  for one in gaps {
    for other in gaps {
      differ = (one == "" and marks.has(other)) or (other == "" and marks.has(one))
      expect are_same("12{one}30", "12{other}30") == not differ
      expect not are_same("12{one}30", "12{other}31")
    }
  }
}

test "any text matches itself, whichever way round two are compared" (text: Text, other: Text) {
  expect are_same(text, text) and are_same(text, " {text} ")
  expect are_same(text, other) == are_same(other, text)
}

test "a guess is right if it matches any of the answers, and not for matching other words" {
  written = Manuscript { ..goat_riddle(), other_answers: ["Pepito", "The kid"] }
  expect is_right(written, each("goat", "pepito", "a kid"))
  expect not is_right(written, each("goat pepito", "?", Text(written.title), Text(written.story)))
}

// Each of these was once judged wrongly.
test are_same {
  "A. A. Milne", "A.A. Milne" => true
  "an A-frame", "a frame"     => true
  "The A Team", "A Team"      => true
  "1948-1950", "1948 - 1950"  => true
  "12:30", "12.30"            => true
  "🐐", "A 🐐!"               => true
  "the 🐐", "the 🐑"          => false
  "❤\u{fe0f}", "☀\u{fe0f}"    => false
  "3½", "3"                   => false
}
