// Prints the book once its photos have loaded.
import icons { Icon }
import router
import ../../src/book { Chapter }
import ./printer { Loading, Printer }

pub data BookPhoto { key id: Text, title: Text }

// Why a photo is left out of the book. One that has `failed` holds up the printing, and one that's
// `given_up` doesn't.
type Absence = failed | given_up

// The wait for the photos. `left_out` is by photo id, and lasts until the next wait begins, so that
// the book stays as it was printed.
type Wait { is_on: Bool = false, ready_count: Int = 0, left_out: Map<Text, Absence> = Map() }

fn Wait.begin(edit self) {
  @left_out.clear()
  @is_on = true
}

// The book then draws them again, which has the browser load them again.
fn Wait.try_failed_again(edit self) { @left_out.retain((_, absence) => absence == :given_up) }

fn Wait.give_up_failed(edit self) {
  for id in @left_out.keys() { @left_out[id] = :given_up }
}

// Takes in how far each photo has got. The wait ends once each is ready or given up.
fn Wait.note(edit self, ids: [Text], loadings: [Loading]) {
  for i, id in ids {
    if loadings[i] == :failed and not @left_out.has(id) { @left_out[id] = :failed }
  }

  @ready_count = loadings.count(loading => loading == :ready)
  if every i in 0..ids.size { loadings[i] == :ready or @left_out.get(ids[i]) == :given_up } {
    @is_on = false
  }
}

// What the button and the book's pages share.
pub helper book_printing(chapters: List<Chapter>) {
  var wait = Wait {}
  pub live photos = chapters.filter_map(it => BookPhoto { id: try it.photo_id, title: it.title })
  pub live is_waiting = @wait.is_on
  pub live ready_count = @wait.ready_count
  pub live left_out_ids = Set.of(@wait.left_out.keys())
  pub live failed_photos = @photos.filter(photo => @wait.left_out.get(photo.id) == :failed)
  live given_up_count = @wait.left_out.count((_, absence) => absence == :given_up)

  pub fn print() {
    if @wait.is_on { @wait.try_failed_again() } else { @wait.begin() }
  }

  pub fn print_without_failed() { @wait.give_up_failed() }

  task print_when_ready {
    run while @is_waiting
    restart on @given_up_count  // so that giving up prints at once

    loop {
      await next_draw()
      ids = @photos.map(photo => photo.id)
      @wait.note(ids, Printer.look_at(ids))
      if not @wait.is_on {
        Printer.print()
        return
      }

      await sleep(200ms)
    }
  }

  // A screen stays until the next has come, and going back sooner would resume its wait.
  task stop_on_leaving {
    restart on router.url

    @wait.is_on = false
  }
}

pub view PrintButton(printing: book_printing) {
  <div class="printing">
    <button on.click={printing.print()}><Icon name={icons.printer}/>"Print the book"</button>
    <p role="status">
      if printing.is_waiting {
        verb = if printing.ready_count == 1 { "is" } else { "are" }
        "Waiting for the photos: {printing.ready_count} of {printing.photos.size} {verb} ready."
      }
    </p>
    if printing.is_waiting and not printing.failed_photos.is_empty() {
      <div class="alert warning stack" role="alert">
        for photo in printing.failed_photos {
          <p>"The photo for “{photo.title}” couldn't be loaded."</p>
        }
        <p>"Press “Print the book” to try again."</p>
      </div>
      <button on.click={printing.print_without_failed()}>
        if printing.failed_photos.size == 1 { "Print without it" } else { "Print without them" }
      </button>
    }
  </div>
}
