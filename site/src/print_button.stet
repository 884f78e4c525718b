// Prints the book once its photos have loaded.
import icons { Icon }
import router
import ../../src/book { Chapter }
import ./printer { Printer }

data BookPhoto { key id: Text, title: Text }

// The book has to leave out the photos in `failed_ids`. Drawing one again tries to load it again.
pub view PrintButton(chapters: List<Chapter>, edit failed_ids: Set<Text>) {
  var is_waiting = false
  var ready_count = 0
  var given_up_ids = Set<Text>()
  live photos = chapters.filter_map(it => BookPhoto { id: try it.photo_id, title: it.title })
  live missing = @photos.filter(it => @failed_ids.has(it.id) and not @given_up_ids.has(it.id))

  fn press() {
    if not @is_waiting { @given_up_ids = Set() }
    @failed_ids = @given_up_ids
    @is_waiting = true
  }

  task print_when_ready {
    run while @is_waiting
    restart on @given_up_ids

    loop {
      await next_draw()
      ids = @photos.map(photo => photo.id)
      loadings = Printer.look_at(ids)
      for i, id in ids {
        if loadings[i] == :failed { @failed_ids.add(id) }
      }

      @ready_count = loadings.count(loading => loading == :ready)
      if every i in 0..ids.size { loadings[i] == :ready or @given_up_ids.has(ids[i]) } {
        @is_waiting = false
        Printer.print()
        return
      }

      await sleep(200ms)
    }
  }

  // This view stays until the next screen has come, and going back sooner would resume its wait.
  task stop_on_leaving {
    restart on router.url

    @is_waiting = false
  }

  <div class="printing">
    <button on.click={press()}><Icon name={icons.printer}/>"Print the book"</button>
    <p role="status">
      if @is_waiting {
        verb = if @ready_count == 1 { "is" } else { "are" }
        "Waiting for the photos: {@ready_count} of {@photos.size} {verb} ready."
      }
    </p>
    if @is_waiting and not @missing.is_empty() {
      <div class="alert warning stack" role="alert">
        for photo in @missing { <p>"The photo for “{photo.title}” couldn't be loaded."</p> }
        <p>"Press “Print the book” to try again."</p>
      </div>
      <button on.click={@given_up_ids = @failed_ids}>
        if @missing.size == 1 { "Print without it" } else { "Print without them" }
      </button>
    }
  </div>
}
