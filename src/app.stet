// The state of the interface, and what a tester can do to it. It knows nothing about the screen.
import ./palette { Palette }
import ./palette_file { Document }
import ./review { Review }

// The pair that's on the screen.
pub data OpenPair { pair: Size, vision_page: Size = 0 }

pub type App { pub readonly review: Review, pub open: OpenPair? = none }

pub fn App.new(take document: Document) -> App {
  var app = App { review: Review.new(document) }
  app.open_worst()
  app
}

pub fn App.palette(self) -> read Palette { @review.document.palette }

pub fn App.open_pair(edit self, pair: Size) { @open = OpenPair { pair } }

fn App.open_worst(edit self) {
  if @review.queue.first() is some(worst) { @open_pair(worst) } else { @open = none }
}

pub fn App.place_in_queue(self) -> Size? { @review.queue.find((try @open).pair) }

// Moves along the queue, and around its ends.
pub fn App.browse(edit self, places: Int) {
  place = @place_in_queue() else return @open_worst()
  @open_pair(@review.queue[(place + places).floor_mod(@review.queue.size)])
}
