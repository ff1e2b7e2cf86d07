// The state of the interface, and what a tester can do to it. It knows nothing about the screen.
import ./color { Rgb }
import ./open_pair { OpenPair }
import ./palette { Palette }
import ./repair { Repair, Side }
import ./review { Review }
import ./source { Source }

pub type Dialog =
  | confirm_harm
  | name_split
  | type_value(Side)
  | describe_symbol
  | confirm_quit
  | confirm_overwrite
  | all_pairs
  | help

pub type App {
  source: Source,
  pub readonly review: Review,
  pub readonly open: OpenPair?,
  pub vision_page: Size = 0,
  pub readonly dialog: Dialog? = none,
  // What's in the dialog's input.
  pub typed: Text = "",
  // The selection in the list of all pairs.
  pub listed_pair: Size = 0,
  // What came of the last action.
  pub notice: Text = "",
}
  // No preview is left over from an earlier palette.
  claim if @open is some(open) { open.describes(@review.document.palette) }

pub fn App.new(take source: Source) -> App {
  review = Review.new(source.saved.value)
  App { open: worst_pair(review), review, source }
}

fn worst_pair(review: Review) -> OpenPair? {
  OpenPair.new(review.document.palette, try review.queue.first())
}

pub fn App.palette(self) -> read Palette { @review.document.palette }

pub fn App.open_pair(edit self, pair: Size) {
  @open = OpenPair.new(@palette(), pair)
  @reset_view()
}

fn App.reset_view(edit self) {
  @vision_page = 0
  @close_dialog()
}

pub fn App.place_in_queue(self) -> Size? { @review.queue.find((try @open).pair) }

// Moves along the queue, and around its ends.
pub fn App.browse(edit self, places: Int) {
  if @place_in_queue() is some(place) {
    return @open_pair(@review.queue[(place + places).floor_mod(@review.queue.size)])
  }

  @open = worst_pair(@review)
  @reset_view()
}

pub fn App.select(edit self, offer: Size) {
  if edit @open is some(open) { open.selected = offer }
}

pub fn App.shift_scope(edit self, places: Int) {
  if edit @open is some(open) { open.shift_scope(places) }
}

pub fn App.list_pairs(edit self) {
  @listed_pair = @open?.pair else 0
  @ask(:all_pairs)
}

pub fn App.ask(edit self, dialog: Dialog, typed: Str = "") {
  @dialog = dialog
  @typed = typed
  @notice.clear()
}

pub fn App.close_dialog(edit self) {
  @dialog = none
  @notice.clear()
}

// Starts on the selected repair. One that isn't safe has to be confirmed.
pub fn App.choose_repair(edit self) {
  chosen = (@open else return).chosen() else return
  if chosen.is_safe { @accept_repair() } else { @ask(:confirm_harm) }
}

pub fn App.accept_repair(edit self) {
  chosen = (@open else return).chosen() else return
  name = chosen.repair.name
  if chosen.repair.site.scope is :shared { @apply_repair(name) } else { @ask(:name_split, name) }
}

pub fn App.submit_split_name(edit self) {
  name: Text = @typed.trim()
  if name.is_empty() { @notice = "The new color needs a name." } else { @apply_repair(name) }
}

fn App.apply_repair(edit self, name: Str) {
  chosen = (@open else return).chosen() else return
  @review.apply(Repair { ..chosen.repair, name }) catch refusal {
    @notice = refusal.message
    return
  }

  @open = worst_pair(@review)
  @reset_view()
  @notice = @review.document.repairs.last() else panic("a repair was just recorded")
}

pub fn App.ask_for_value(edit self, side: Side) {
  site = (@open else return).site(side)
  if site.refusal(@palette()) is some(refusal) {
    @notice = refusal.message
  } else {
    @ask(:type_value(side))
  }
}

pub fn App.submit_value(edit self, side: Side) {
  value = Rgb.parse("#{@typed.trim().trim_prefix("#")}") else {
    @notice = "Write the color as #rrggbb."
    return
  }

  edit open = @open else return
  open.try_value(@review.document.palette, side, value) catch _ {
    panic("the site wasn't refused when the dialog opened")
  }

  @close_dialog()
}

pub fn App.ask_for_symbol(edit self) {
  pair = (@open else return).pair
  if @palette().failing_visions(pair).is_empty() {
    @notice = "This pair passes, so it doesn't need a symbol."
  } else {
    @ask(:describe_symbol, @palette().pairs[pair].symbol?.note else "")
  }
}

pub fn App.submit_symbol(edit self) {
  pair = (@open else return).pair
  @review.request_symbol(pair, if @typed.is_blank() { "any symbol" } else { @typed.trim() })
  @open = worst_pair(@review)
  @reset_view()
  @notice = "Requested a symbol for {@palette().pairs[pair].title()}."
}

pub fn App.undo(edit self) {
  pair = @review.undo() else {
    @notice = "There's nothing to undo."
    return
  }

  @open = OpenPair.new(@review.document.palette, pair)
  @reset_view()
  @notice = "Undone."
}

pub fn App.has_unsaved_work(self) -> Bool {
  @source.is_in_doubt() or @review.document != @source.saved
}

// Returns whether it saved. If it didn't, the screen says why.
pub fn App.save(edit self, overwrites: Bool = false) -> Bool {
  @close_dialog()
  @source.save(@review.document, overwrites) catch e {
    if e.reason is :changed {
      @ask(:confirm_overwrite)
    } else if @source.is_in_doubt() {
      @notice = "The file may be the old one or the new, so save again: {e.reason}"
    } else {
      @notice = "Not saved: {e.reason}"
    }

    return false
  }

  @notice = "Saved the palette and the findings."
  true
}
