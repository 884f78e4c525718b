import test_tabs { css }
import server/scenarios { TestClient }
import ./account { signed_in }
import ./game { gather }
import ./helping
import ./main { play }
import ./people { invited }
import ./riddle_rows { Clue }

pub fn goat_riddle(clues: [Str] = ["It had a beard.", "It ate the veil."]) -> Manuscript {
  var numbered = List<Clue>()
  for id, text in clues { numbered.push(Clue { id, text }) }
  Manuscript {
    title: "The wedding guest",
    year: 1948,
    story: "Nobody had shut the gate.",
    question: "Who came uninvited?",
    clues: numbered,
    answer: "A goat",
    other_answers: ["Pepito"],
  }
}

// Changes a riddle as an organizer's form would.
pub fn rewrite_as(organizer: TestClient, number: Int, make_edit: fn(edit Manuscript)) {
  saved = organizer.send(Server.riddles.manuscript(number))
  var edited = copy saved
  make_edit(edit edited)
  _ = organizer.send(Server.riddles.rewrite(number, Edit.of(saved, edited)))
}

test "a riddle isn't deleted from a screen that's behind, and its number isn't used again"
    with scenarios {
  play(() => {
    organizer = signed_in("admin")
    number = organizer.send(Server.riddles.write(goat_riddle()))
    rewrite_as(organizer, number, it => { it.title = "The gatecrasher" })
    expect organizer.send(Server.riddles.delete(number, Seen.of(goat_riddle()))) fails e
      and e.code == "changed_elsewhere"

    rewritten = organizer.send(Server.riddles.manuscript(number))
    expect rewritten.title == "The gatecrasher"
    organizer.send(Server.riddles.delete(number, Seen.of(rewritten)))
    expect organizer.send(Server.riddles.manuscript(number)) fails e and e.kind is :not_found
    expect (number, organizer.send(Server.riddles.write(goat_riddle()))) == (1, 2)
  })
}

test "a riddle can't have the same clue twice" with scenarios {
  play(() => {
    again = each("It had a beard. ", "It had a beard.\u{a0}", "It had  a beard.")
    twice = goat_riddle(["It had a beard.", again])
    expect signed_in("admin").send(Server.riddles.write(twice)) fails e
      and e.message.starts_with("Two of the clues are the same.")
  })
}

test "an edit can't make two clues the same, but one that leaves the clues alone is let through" {
  twice = goat_riddle(["It had a beard.", "It had  a beard."])
  expect check_clues_may_change(Riddle {}, goat_riddle(), twice) fails e
    and e.message.starts_with("Two of the clues are the same.")
  check_clues_may_change(Riddle {}, twice, Manuscript { ..twice, story: "The gate was open." })
}

// Each word's two spellings look alike on a screen, and no two words do.
table Word | text: Str   | twin: Str {
  now      | "now"       | "n\u{ad}ow"
  here     | "here"      | "\u{200e}here"
  nowhere  | "nowhere"   | "nowhere\u{200b}"
  cafe     | "caf\u{e9}" | "cafe\u{301}"
  polish   | "polish"    | "\u{feff}polish"
  capital  | "Polish"    | "Polish\u{2060}"
}

table Space | text: Str {
  plain     | " "
  double    | "  "
  no_break  | "\u{a0}"
  tab       | "\t"
  line      | "\r\n"
  wide      | "\u{3000}"
}

data Typed { word: Word, is_twin: Bool, after: Space }

type Words = List<Typed> where 1 <= it.size <= 2
type Sentences = List<Words> where 2 <= it.size <= 5

fn as_typed(words: [Typed]) -> Text {
  words.map(it => "{if it.is_twin { it.word.twin } else { it.word.text }}{it.after.text}").join("")
}

test "clues are refused just when two of them read the same" (sentences: Sentences) {
  readings = Set.of(sentences.map(words => words.map(typed => typed.word)))
  texts = sentences.map(words => as_typed(words))
  expect (check_clues_differ(goat_riddle(texts.map(text => text[..]))) fails _)
    == (readings.size < sentences.size)
}

test "a question can't quote a clue until its riddle is solved" with scenarios {
  play(() => {
    kin = gather()
    quoting = Manuscript { ..goat_riddle(), question: "It had a beard. Who came?" }
    expect kin.organizer.send(Server.riddles.write(quoting)) fails e
      and e.message.contains("clue 1, “It had a beard.”")

    (number, question) = (kin.deal_first(), "It ate the veil. Who was it?")
    expect rewrite_as(kin.organizer, number, it => { it.question = question }) fails e
      and e.message.contains("clue 2, “It ate the veil.”")
    kin.ann.solve(number)
    rewrite_as(kin.organizer, number, it => { it.question = question })
    expect kin.bo.room(number).question == question
  })
}

test "a clue can't be changed to words from the question, unless it's only one or two"
    with scenarios {
  play(() => {
    organizer = signed_in("admin")
    number = organizer.send(Server.riddles.write(Manuscript {
      ..goat_riddle(["In Paris", "It was made of silk"]),
      question: "What did she lose in Paris?",
    }))

    expect rewrite_as(organizer, number, it => { it.clues[0].text = "Lose in Paris" }) fails e
      and e.message.contains("clue 1, “Lose in Paris”")
  })
}

test "a capital tells two clues apart, an accent keeps a hint from quoting, and an answer needs neither"
    with scenarios {
  play(() => {
    kin = gather()
    written = Manuscript { ..goat_riddle(["It was the café.", "it was the café."]), answer: "Café" }
    number = kin.organizer.send(Server.riddles.write(written))
    kin.deal_to(number, [kin.ann, kin.bo])

    kin.organizer.send(Server.helping.hint(number, "It was the cafe"))
    expect kin.organizer.send(Server.helping.hint(number, "IT WAS THE CAFÉ")) fails e
      and e.message.starts_with("That quotes clue 1,")
    expect kin.bo.room(number).hints == ["It was the cafe"]

    kin.ann.open(number)
    expect kin.ann.answer(number, "cafe") == :right and kin.bo.room(number).is_solved
  })
}

test "a relative can't read a riddle as it was written" with scenarios {
  play(() => {
    number = signed_in("admin").send(Server.riddles.write(goat_riddle()))
    expect invited("ann").0.send(Server.riddles.manuscript(number)) fails e
      and e.message == "Only an organizer can do that."
  })
}

test "an organizer writes a riddle, is told of a mistake, and edits it later"
    with scenarios, test_tabs {
  play(() => {
    organizer = signed_in("admin")
    tab = organizer.open_tab("/desk")
    tab.click("Write a riddle")
    for (label, text) in [
      ("Title", "The wedding guest"),
      ("Year", "48"),
      ("Story", "Nobody had shut the gate."),
      ("Question", "Who came uninvited?"),
      ("Clue 1", "It had a beard."),
      ("Clue 3", "It ate the veil."),
      ("Answer", "A goat"),
      ("Other answers that count", "Pepito"),
    ] {
      tab.type(label, text)
    }

    tab.click("Remove clue 2")
    tab.click("Save riddle")
    expect tab.is_visible("Enter a year, such as 1948.")
    tab.type("Year", "1948")
    tab.click("Save riddle")
    saved = organizer.send(Server.riddles.manuscript(1))
    expect saved.clues.map(clue => Text(clue.text)) == ["It had a beard.", "It ate the veil."]
    expect saved == Manuscript { ..goat_riddle(), clues: saved.clues }

    tab.visit("/desk/1/edit")
    tab.click("Add a clue")
    tab.type("Clue 3", "It wore a bell.")
    tab.click("Save riddle")
    expect organizer.send(Server.riddles.manuscript(1)).clues[2].text == "It wore a bell."
  })
}

test "a comma doesn't turn another answer into two" with scenarios, test_tabs {
  play(() => {
    kin = gather()
    number = kin.deal_first()
    tab = kin.organizer.open_tab("/desk/{number}/edit")
    tab.type("Other answers that count", "1,000 goats")
    tab.click("Save riddle")
    kin.ann.open(number)
    expect kin.ann.answer(number, "1") == :wrong
    expect kin.ann.answer(number, "1000 goats") == :right
  })
}

table Mark  | text: Str {
  space     | " "
  comma     | ", "
  semicolon | ";"
  quote     | "\""
  stop      | ". "
  slash     | "/"
  ampersand | " & "
}

test "each line that's typed in a riddle's form is saved just as it was typed" (marks: [Mark; 2])
    with scenarios, test_tabs {
  set_time_limit(3m)
  line = "One{marks[0].text}two{marks[1].text}three"
  play(() => {
    organizer = signed_in("admin")
    tab = organizer.open_tab("/write")
    for label in ["Title", "Story", "Question", "Answer", "Other answers that count"] {
      tab.type(label, line)
    }

    for i in 1..=3 { tab.type("Clue {i}", "{line} {i}") }
    tab.click("Save riddle")
    expect organizer.send(Server.riddles.manuscript(1)) == Manuscript {
      title: line,
      story: line,
      question: line,
      clues: goat_riddle(["{line} 1", "{line} 2", "{line} 3"]).clues,
      answer: line,
      other_answers: [line],
    }
  })
}

test "other answers go one on each line, and are checked, shown again and cleared"
    with scenarios, test_tabs {
  play(() => {
    (organizer, field) = (signed_in("admin"), "Other answers that count")
    number = organizer.send(Server.riddles.write(goat_riddle()))
    tab = organizer.open_tab("/desk/{number}/edit")
    for (typed, message) in [
      ("x".repeat(101), "Enter an answer of up to 100 characters."),
      ("x\n".repeat(21), "Keep to 20 other answers."),
    ] {
      tab.type(field, typed)
      tab.click("Save riddle")
      expect tab.has_text(css("form"), message)
    }

    tab.type(field, "Pepito\n\nBilly, the kid\n")
    expect tab.value(field) == "Pepito\n\nBilly, the kid\n"
    tab.click("Save riddle")
    expect tab.is_visible("Answer: A goat (or Pepito or Billy, the kid)")

    tab.click("Edit")
    expect tab.value(field) == "Pepito\nBilly, the kid"
    tab.type(field, "")
    tab.click("Save riddle")
    expect organizer.send(Server.riddles.manuscript(number)).other_answers.is_empty()
  })
}
