// What printing needs of the browser. It's a port, since a test's browser has neither photos nor
// paper.
import browser

pub type Loading = loading | ready | failed

pub port Printer {
  // How far the page has got with each of these photos.
  look_at(photo_ids: List<Text>) readonly -> List<Loading>
  print()
}

pub data BrowserPrinter {}

pub BrowserPrinter is Printer {
  fn look_at(self, photo_ids: List<Text>) -> List<Loading> { photo_ids.map(id => loading_of(id)) }

  fn print(self) { Window.print() }
}

// This asks the picture, and doesn't listen to it, since it may load before the page's script does.
fn loading_of(photo_id: Str) -> Loading {
  picture = document.query_selector("img[data-photo='{photo_id}']")?.as<HTMLImageElement>()
    else return :loading
  if not picture.complete { :loading } else if picture.natural_width > 0 { :ready } else { :failed }
}
