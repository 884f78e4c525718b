import codec
import test_tabs { BrowserTab, css }
import server/scenarios { TestClient, anonymous, wait }
import ./game { gather }
import ./main { play }
import ./people { invited }
import ./riddles { rewrite_as }
import ./desk

with scenarios

const one_pixel =
  "iVBORw0KGgoAAAANSUhEUgAAAAEAAAABCAYAAAAfFcSJAAAADUlEQVR42mNk+M9QDwADhgGAWjR9awAAAABJRU5ErkJggg=="

pub fn tiny_photo() -> calls.Upload<10_000_000> {
  bytes = codec.from_base64(one_pixel) else panic("that's base64")
  calls.Upload { client_file_name: "goat.png", client_content_type: "image/png", bytes }
}

test "a photo opens with its story, only to the family, and lasts through an edit" {
  play(() => {
    kin = gather()
    number = kin.deal_first()
    kin.organizer.send(Server.photos.add(number, tiny_photo()))
    rewrite_as(kin.organizer, number, it => { it.title = "The gatecrasher" })
    readers = [kin.organizer, kin.ann.client, kin.cy.client, anonymous()]
    expect readers.map(reader => Int(reader.get("/photos/{number}").status()))
      == [200, 403, 403, 401]
    kin.ann.solve(number)
    expect readers.map(reader => Int(reader.get("/photos/{number}").status()))
      == [200, 200, 200, 401]
  })
}

test "a photo that has been replaced isn't removed from a screen that's behind" {
  play(() => {
    kin = gather()
    number = kin.write()
    kin.organizer.send(Server.photos.add(number, tiny_photo()))
    first_id = kin.organizer.send(Server.desk.overview(number)).photo_id else panic("it was added")
    kin.organizer.send(Server.photos.add(number, tiny_photo()))
    expect kin.organizer.send(Server.photos.remove(number, first_id)) fails e
      and e.message == "That photo has been replaced since you looked."
  })
}

test "an organizer adds a photo, which the book shows, and then removes it" with test_tabs {
  play(() => {
    kin = gather()
    number = kin.deal_first()
    kin.ann.solve(number)
    desk = kin.organizer.open_tab("/desk/{number}")
    expect desk.is_visible("Any place and date saved in a photo go to the family too.")
    desk.add_file("notes.txt", "text/plain", "Not a picture")
    desk.add_file("goat.png", "image/png", tiny_photo().bytes)
    desk.drop_files("Add a photo", ["notes.txt"])
    expect desk.has_text(css("body"), "Choose a JPEG, PNG, GIF or WebP picture.")
    desk.drop_files("Add a photo", ["goat.png"])

    page = kin.cy.client.open_tab("/book/{number}")
    expect page.attribute(css(".page img"), "src")?.starts_with("/photos/{number}?") == true
    desk.click("Remove the photo")
    desk.click("Remove it")
    page.reload()
    expect page.count(css(".page img")) == 0
  })
}

test "a photo of ten megabytes is kept whole" {
  play(() => {
    kin = gather()
    var large = tiny_photo()
    large.bytes.grow_by(10_000_000 - large.bytes.size, 0)
    kin.organizer.send(Server.photos.add(kin.write(), large))
    expect kin.organizer.get("/photos/1").header("content-length") == "10000000"
  })
}

// ## Several photos on their way at once

// The photos are told apart by how much they're padded.
fn choose(tab: BrowserTab, padding: Size) {
  var bytes = tiny_photo().bytes
  bytes.grow_by(padding, 0)
  tab.add_file("{padding}.png", "image/png", bytes)
  tab.type(css("input[type=file]"), "{padding}.png")
}

fn saved_padding(reader: TestClient, number: Int) -> Int? {
  reply = reader.get("/photos/{number}")
  if reply.status() != 200 { return none }
  (try reply.header("content-length").to_int()) - tiny_photo().bytes.size
}

test "a photo that's slow to arrive doesn't replace one that was chosen after it" with test_tabs {
  play(() => {
    kin = gather()
    tab = kin.organizer.open_tab("/desk/{kin.write()}")
    tab.set_network(:late_request(15s))
    choose(tab, 1)
    wait(2s)
    choose(tab, 2)
    expect saved_padding(kin.organizer, 1) == 2
    wait(1m)
    tab.reload()
    expect saved_padding(kin.organizer, 1) == 2
  })
}

test "a photo that failed and is tried again doesn't replace a later one, and the page says why"
    with test_tabs {
  play(() => {
    kin = gather()
    tab = kin.organizer.open_tab("/desk/{kin.write()}")
    tab.set_network(:offline)
    choose(tab, 1)
    wait(1m)
    tab.set_network(:ok)
    choose(tab, 2)
    tab.click(css(".uploads button", text: "Try again"))
    expect tab.has_text(css(".uploads"), "You chose another photo after this one")
    expect saved_padding(kin.organizer, 1) == 2
  })
}

test "a slow photo stays out once the later one is removed, but is kept if that was refused"
    with test_tabs {
  is_refused = each(false, true)
  play(() => {
    kin = gather()
    tab = kin.organizer.open_tab("/desk/{kin.write()}")
    tab.set_network(:late_request(15s))
    choose(tab, 1)
    if is_refused {
      tab.add_file("notes.txt", "text/plain", "Not a picture")
      tab.type(css("input[type=file]"), "notes.txt")
    } else {
      choose(tab, 2)
      tab.click("Remove the photo")
      tab.click("Remove it")
    }

    wait(1m)
    expect saved_padding(kin.organizer, 1) == if is_refused { some(1) } else { none }
  })
}

test "between two organizers, the last photo to arrive is kept" with test_tabs {
  play(() => {
    kin = gather()
    first = kin.organizer.open_tab("/desk/{kin.write()}")
    second = invited("di", :organizer).0.open_tab("/desk/1")
    first.set_network(:late_request(15s))
    choose(first, 1)
    wait(2s)
    for padding in [2, 3] { choose(second, padding) }
    expect saved_padding(kin.organizer, 1) == 3
    wait(1m)
    expect saved_padding(kin.organizer, 1) == 1
  })
}

// The page gives up on one that's very late, but it still arrives.
table Journey | delay: Duration {
  prompt      | 0s
  late        | 15s
  later       | 25s
  very_late   | 3m
}

data Chosen { is_for_second: Bool, journey: Journey, reloads_first: Bool }

type Choices = List<Chosen> where 2 <= it.size <= 3

test "each riddle ends with the photo that was chosen last, in whatever order they arrive" (
  choices: Choices,
) with test_tabs {
  set_time_limit(5m)
  play(() => {
    kin = gather()
    _ = (kin.write(), kin.write())
    tab = kin.organizer.open_tab("/desk/1")
    var last = Map<Int, Int>()
    for padding, chosen in choices {
      number = if chosen.is_for_second { 2 } else { 1 }
      if chosen.reloads_first or tab.address() != "/desk/{number}" { tab.visit("/desk/{number}") }
      if chosen.journey != :prompt { tab.set_network(:late_request(chosen.journey.delay)) }
      choose(tab, padding)
      last[number] = padding
      wait(2s)
    }

    wait(4m)
    for number in 1..=2 {
      expect saved_padding(kin.organizer, number) == last.get(number)
    }
  })
}
