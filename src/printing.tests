// Printing the whole book.
import test_server
import test_tabs { BrowserTab, css }
import server/scenarios { wait }
import /site/src/printer { Loading, Printer }
import ./game { gather }
import ./main { play }
import ./photos { tiny_photo }
import ./riddles { rewrite_as }

with scenarios, test_tabs

// What becomes of a photo, and how long after the test began.
table Fate | end: Loading | time: Duration {
  loaded   | :ready       | 0s
  slow     | :ready       | 20s
  slower   | :ready       | 40s
  broken   | :failed      | 0s
  cut_off  | :failed      | 20s
}

fn Fate.after(self, elapsed: Duration) -> Loading {
  if elapsed < @time { :loading } else { @end }
}

// `fates` are in the book's order.
shared type FakePrinter { fates: List<Fate>, began_at: Moment }

fn FakePrinter.new(fates: List<Fate>) -> FakePrinter {
  FakePrinter { fates, began_at: Clock.now() }
}

FakePrinter is Printer {
  fn look_at(self, _photo_ids: List<Text>) -> List<Loading> {
    @fates.map(fate => fate.after(Clock.now() - @began_at))
  }

  fn print(self) {}
}

fn times_printed() -> Int { Printer.print.calls.size }

const titles = ["School", "Wedding", "Moon"]

// Cy reads a book of three stories, of which the first few have photos.
fn open_book(photo_count: Int) -> BrowserTab {
  kin = gather()
  for i, team in [[kin.ann, kin.bo], [kin.al, kin.cy], [kin.ann, kin.cy]] {
    number = kin.write()
    rewrite_as(kin.organizer, number, it => { it.title = titles[i] })
    kin.deal_to(number, team)
    team[0].solve(number)
    if i < photo_count { kin.organizer.send(Server.photos.add(number, tiny_photo())) }
  }

  kin.cy.client.open_tab("/book/all")
}

fn photos_drawn(tab: BrowserTab) -> Int { tab.count(css(".page img")) }

fn says(tab: BrowserTab, words: Str) -> Bool { tab.has_text(css("main"), words) }

fn says_failed(tab: BrowserTab, title: Str) -> Bool {
  says(tab, "The photo for “{title}” couldn't be loaded.")
}

test "printing waits for the last photo, and starts once"
    with Printer = FakePrinter([:loaded, :slow]) {
  play(() => {
    tab = open_book(2)
    for _ in 0..2 {
      tab.click("Print the book")
      wait(5s)
      expect times_printed() == 0 and says(tab, "1 of 2 is ready")
    }

    wait(1m)
    expect times_printed() == 1 and not says(tab, "1 of 2 is ready")
  })
}

test "leaving the screen ends the wait for the photos"
    with Printer = FakePrinter([:loaded, :slow]) {
  play(() => {
    tab = open_book(2)
    tab.click("Print the book")
    tab.click("Home")
    wait(1m)
    tab.back()
    wait(1m)
    expect times_printed() == 0
  })
}

test "leaving for a screen that's slow to come ends the wait, even on going back before it has"
    with Printer = FakePrinter([:loaded, :slow]) {
  play(() => {
    tab = open_book(2)
    tab.click("Print the book")
    tab.set_network(:lost_request(test_server.every_time), only: "board/today")
    wait(18s)
    tab.click("Home")
    wait(1500ms)
    expect tab.is_visible("Print the book")
    tab.back()
    wait(1m)
    expect times_printed() == 0
  })
}

test "a photo that can't be loaded is named by its story, and the book can be printed without it"
    with Printer = FakePrinter([:loaded, :cut_off]) {
  play(() => {
    tab = open_book(2)
    tab.click("Print the book")
    wait(1m)
    expect times_printed() == 0 and says_failed(tab, "Wedding") and not says_failed(tab, "School")

    tab.click("Print without it")
    expect times_printed() == 1 and not says_failed(tab, "Wedding")
    expect photos_drawn(tab) == 1 and tab.texts(css(".page h2")).size == 3
  })
}

// The first photo fails for ten seconds, and would then load by 20. The second takes 40.
shared type FlakyPrinter { began_at: Moment }

fn FlakyPrinter.new() -> FlakyPrinter { FlakyPrinter { began_at: Clock.now() } }

FlakyPrinter is Printer {
  fn look_at(self, _photo_ids: List<Text>) -> List<Loading> {
    elapsed = Clock.now() - @began_at
    [if elapsed < 10s { :failed } else { Fate.slow.after(elapsed) }, Fate.slower.after(elapsed)]
  }

  fn print(self) {}
}

test "pressing again tries a photo that failed again" with Printer = FlakyPrinter() {
  play(() => {
    tab = open_book(2)
    tab.click("Print the book")
    wait(15s)
    expect says_failed(tab, "School") and photos_drawn(tab) == 1

    tab.click("Print the book")
    expect not says_failed(tab, "School") and photos_drawn(tab) == 2
    wait(1m)
    expect times_printed() == 1 and photos_drawn(tab) == 2
  })
}

test "a photo that's given up stays out of that printing, and is tried again for the next"
    with Printer = FlakyPrinter() {
  play(() => {
    tab = open_book(2)
    tab.click("Print the book")
    tab.click("Print without it")
    wait(15s)
    tab.click("Print the book")
    expect times_printed() == 0 and photos_drawn(tab) == 1
    wait(1m)
    expect times_printed() == 1 and photos_drawn(tab) == 1

    tab.click("Print the book")
    expect times_printed() == 2 and photos_drawn(tab) == 2
  })
}

test "the notices about photos aren't printed, and they fit a phone"
    with Printer = FakePrinter([:broken, :slower]) {
  set_time_limit(3m)
  play(() => {
    tab = open_book(2)
    tab.resize(390, 800)
    tab.click("Print the book")
    notices = [
      "Waiting for the photos: 0 of 2 are ready.",
      css(".alert"),
      "Print without it",
      "Print the book",
    ]
    expect notices.all(notice => tab.is_visible(notice))
    expect not tab.overflows_horizontally(css("html"))
    tab.set_printing(true)
    expect not notices.any(notice => tab.is_visible(notice)) and tab.is_visible("School")
  })
}

type Fates = List<Fate> where it.size <= 3

// When Cy presses, in steps of 15 seconds, which fall between the photos' times.
type Step = Int where 0 <= it <= 3

test "the book is printed once, as soon as each photo has loaded or been given up" (
  fates: Fates,
  pressed_at: Step,
  gives_up: Bool,
) with Printer = FakePrinter(fates) {
  set_time_limit(3m)
  play(() => {
    tab = open_book(fates.size)
    wait(15s * pressed_at)
    tab.click("Print the book")
    for step in pressed_at..=4 {
      loadings = fates.map(fate => fate.after(15s * step))
      if gives_up {
        for button in ["Print without it", "Print without them"] {
          if tab.is_visible(button) { tab.click(button) }
        }
      }

      is_due = loadings.all(it => it == :ready or (it == :failed and gives_up))
      expect times_printed() == if is_due { 1 } else { 0 }
      if not is_due {
        expect says(tab, "{loadings.count(it => it == :ready)} of {fates.size} ")
        for i, it in loadings {
          expect says_failed(tab, titles[i]) == (it == :failed and not gives_up)
        }
      }

      wait(15s)
    }
  })
}
