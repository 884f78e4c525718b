import ./answers

// The ways of comparing that tell two texts apart.
fn told_apart_by(one: Str, other: Str) -> Text {
  ways: [(Str, Bool)] = [
    ("answer", answers.are_same(one, other)),
    ("quote", quotes(one, other)),
    ("person", person_key(one) == person_key(other)),
    ("clue", clue_key(one) == clue_key(other)),
    ("branch", branch_key(one) == branch_key(other)),
  ]

  ways.filter(((_, is_same)) => not is_same).map(((way, _)) => way).join(" ")
}

// This is the table at the top of wording.stet, after two differences that none of them sees.
test told_apart_by {
  "Al was in", " Al was in "           => ""
  "Al was \u{ed}n", "Al was i\u{301}n" => ""
  "Al was in", "Al was ín"             => "quote person clue branch"
  "Al was in", "Al was in."            => "person clue branch"
  "Al was in", "Al was i n"            => "clue branch"
  "Al was in", "Al was i\u{7}n"        => "clue branch"
  "Al was In", "Al was ın"             => "clue branch"
  "Al was in", "Al was IN"             => "clue"
  "Al was in", "Al was  in"            => "branch"
  "Al was in", "Al was i\u{200b}n"     => "branch"
}

// A word's two spellings differ in capitals and invisible characters. Some words begin or end with
// another.
table Word | text: Str   | twin: Str {
  it_word  | "it"        | "I\u{200b}T"
  bit      | "bit"       | "B\u{ad}it"
  beard    | "beard"     | "\u{feff}BEARD\u{7}"
  bearded  | "bearded"   | "Beard\u{2060}ed"
  cafe     | "cafe"      | "CAFE"
  accented | "caf\u{e9}" | "CAFE\u{301}"
  street   | "straße"    | "STRASSE"
  light    | "ışık"      | "IŞIK"
  silk     | "ipek"      | "İPEK"
  road     | "οδός"      | "ΟΔΌΣ"
}

table Gap  | text: Str {
  space    | " "
  no_break | "\u{a0} "
  line     | "\r\n"
  comma    | ","
  stop     | ". "
  dash     | "—"
  quotes   | "” (“"
  emoji    | "❤\u{fe0f}"
}

data Typed { word: Word, is_twin: Bool, after: Gap }

fn as_typed(words: [Typed]) -> Text {
  words.map(it => "{if it.is_twin { it.word.twin } else { it.word.text }}{it.after.text}").join("")
}

// What becomes of one of the clue's words when the clue is typed again.
type Echo = same(is_twin: Bool, after: Gap) | other(List<Typed>)

type Echoes = List<(Typed, Echo)> where it.size <= 5

test "a text quotes a clue just when it has the clue's three or more words in a row" (
  before: List<Typed>,
  echoes: Echoes,
  after: List<Typed>,
) {
  clue = echoes.map(((typed, _)) => typed)
  var text = copy before
  for (typed, echo) in echoes {
    match echo {
      :same(is_twin, gap) => text.push(Typed { word: typed.word, is_twin, after: gap })
      :other(words) => text.extend(words[..min(2, words.size)])
    }
  }

  text.extend(after)
  (sought, words) = (clue.map(typed => typed.word), text.map(typed => typed.word))
  var has_them = false
  for start in 0..words.size {
    if words[start..min(words.size, start + sought.size)] == sought { has_them = true }
  }

  expect quotes(as_typed(text), as_typed(clue)) == (has_them and sought.size >= 3)
}

expect quotes(each("Ithadabeard", "it-had-a-beard", "It had a b.e.a.r.d"), "It had a beard.")
expect quotes("It was Rosas icecream", "It was Rosa’s ice cream")
expect quotes("It was Rosa's goat", "It was Rosa")
expect not quotes(each("Bit had a beard", "It had a beard\u{ad}ed look", "", "?"), "It had a beard")

test "a clue's words are counted as a reader would count them" {
  short =
    each("Rosa's hat", "A well-known", "1,000 goats", "The U.S.A.", "At 10:30", "Up - down", "?")
  long = each("Red,white,blue", "Old—very old", "1, 2, 3", "It's a go")
  expect not quotes(short, short) and quotes(long, long)
}

table Spacing | text: Str {
  nothing     | ""
  space       | " "
  several     | "\t\u{a0}\n"
  wide        | "\u{3000}"
  braille     | "\u{2800}"
  filler      | "\u{3164}"
}

data Part { word: Word, is_twin: Bool, before: Spacing }

fn as_name(parts: [Part]) -> Text {
  parts.map(it => "{it.before.text}{if it.is_twin { it.word.twin } else { it.word.text }}").join("")
}

test "two names have one key just when they have the same words" (
  pairs: List<(Part, Part)>,
  has_same_words: Bool,
) {
  one = pairs.map(((first, _)) => first)
  other = pairs.map(((first, second)) => Part {
    ..second,
    word: if has_same_words { first.word } else { second.word },
  })

  expect (person_key(as_name(one)) == person_key(as_name(other)))
    == (one.map(part => part.word) == other.map(part => part.word))
}

expect person_key("Ann") != person_key(each("Ann B.", "Anne", "Ánn", "Ann."))
