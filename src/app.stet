// The state of the interface, and what a tester can do to it. It knows nothing about the screen.
import ./concern { Concern, concerns_about, preview_raises_every_harm }
import ./open_pair { OpenPair }
import ./palette { Flaw, Palette }
import ./preview { Preview }
import ./refusal { Refusal }
import ./repair { Repair }
import ./replacement { Replacement }
import ./review { Review }
import ./site { Side }
import ./source { Source }

// What the tester wants once a save has succeeded.
pub type AfterSave = stay | quit

pub type Dialog =
  | confirm_repair
  | name_split
  | type_color(Side)
  | describe_symbol
  | confirm_quit
  | confirm_overwrite(AfterSave)
  | all_pairs
  | help

pub type App {
  source: Source,
  pub readonly review: Review,
  pub readonly open: OpenPair?,
  pub vision_page: Size = 0,
  pub readonly dialog: Dialog? = none,
  // What's in the dialog's input.
  pub typed: Text = "",
  // The selection in the list of all pairs.
  pub listed_pair: Size = 0,
  // What came of the last action.
  pub notice: Text = "",
}
  // No preview is left over from an earlier palette.
  claim if @open is some(open) { open.describes(@review.document.palette) }

  // Until the tester confirms it, nothing but an undo does any of the harms that need a y. A split
  // is made a step later, when it gets its name.
  claim every pub method except [confirm_repair, undo] {
    every concern: Concern {
      is_naming_despite(concern, old @dialog, old @open)
        or concern.is_avoided(
          old @review.document.palette,
          @review.document.palette,
          (old @open)?.pair,
        )
    }
  }

  // A split that would do one of them gets as far as its name only once it's confirmed.
  claim every pub method except [confirm_repair] {
    every concern: Concern {
      if is_naming_despite(concern, @dialog, @open) {
        is_naming_despite(concern, old @dialog, old @open)
      }
    }
  }

  // Only a split is asked for a name, and while it waits for one, it can't be swapped.
  claim every pub method {
    if @dialog == :name_split and old @dialog == :name_split {
      identical(@open, old @open)
    } else if @dialog == :name_split {
      @open is some(open) and open.chosen() is some(offer) and offer.repair.is_split()
    }
  }

  // No other action changes the palette or its history.
  claim every pub method except [
    choose_repair,
    confirm_repair,
    submit_split_name,
    submit_symbol,
    undo,
  ] { identical(@review, old @review) }

// Whether a split that raises this concern is waiting for its name.
spec fn is_naming_despite(concern: Concern, dialog: Dialog?, open: OpenPair?) -> Bool {
  dialog == :name_split
    and open is some(pair)
    and pair.chosen() is some(offer)
    and concern.applies_to(offer)
}

pub fn App.new(take source: Source) -> App {
  review = Review.new(source.saved.value)
  App { open: worst_pair(review), review, source }
}

fn worst_pair(review: Review) -> OpenPair? {
  claim result?.pair == review.queue.first()
  claim if result is some(open) { open.describes(review.document.palette) }

  OpenPair.new(review.document.palette, try review.queue.first())
}

pub fn App.palette(self) -> read Palette { @review.document.palette }

// The preview that's selected.
pub fn App.chosen(self) -> read Preview? {
  claim if result is some(offer) { offer.is_of(@review.document.palette) }

  (try @open).chosen()
}

pub fn App.open_pair(edit self, pair: Size) {
  @open = OpenPair.new(@palette(), pair)
  @reset_view()
}

fn App.reset_view(edit self) {
  claim identical(self, App { ..old self, vision_page: 0, dialog: none, notice: "" })

  @vision_page = 0
  @close_dialog()
}

pub fn App.place_in_queue(self) -> Size? { @review.queue.find((try @open).pair) }

// Moves along the queue, and around its ends.
pub fn App.browse(edit self, places: Int) {
  if @place_in_queue() is some(place) {
    return @open_pair(@review.queue[(place + places).floor_mod(@review.queue.size)])
  }

  @open = worst_pair(@review)
  @reset_view()
}

// The selection stays put behind a dialog, which may be asking about it.
pub fn App.select(edit self, offer: Size) {
  if @dialog is none and edit @open is some(open) { open.selected = offer }
}

pub fn App.shift_scope(edit self, places: Int) {
  if @dialog is none and edit @open is some(open) { open.shift_scope(places) }
}

pub fn App.list_pairs(edit self) {
  @listed_pair = @open?.pair else 0
  @ask(:all_pairs)
}

pub fn App.ask(edit self, dialog: Dialog, typed: Str = "") {
  // That one has to come after the warning, if there is one.
  proved require dialog is not :name_split

  @open_dialog(dialog, typed)
}

fn App.open_dialog(edit self, dialog: Dialog, typed: Str) {
  @dialog = dialog
  @typed = typed
  @notice.clear()
}

pub fn App.close_dialog(edit self) {
  @dialog = none
  @notice.clear()
}

// Whether the one decision since `earlier` is the repair that was selected there.
spec fn App.has_applied(self, earlier: App, split_name: Str) -> Bool {
  earlier.chosen() is some(offer)
    and Repair { ..offer.repair, split_name }.applied_to(
      earlier.review.document.palette
    ) returns after
    and identical(@review.document.palette, after)
    and @review.follows(earlier.review, offer.repair.site.pair)
}

// Whether the selected repair was made, or is a split and awaits its name.
spec fn App.has_accepted(self, earlier: App) -> Bool {
  earlier.chosen() is some(offer)
    and if offer.repair.replacement is :named(_) or offer.repair.site.scope is :shared {
      @has_applied(earlier, offer.repair.split_name)
    } else {
      @only_asks(earlier, :name_split)
    }
}

spec fn App.only_asks(self, earlier: App, dialog: Dialog) -> Bool {
  @dialog == dialog and identical(@review, earlier.review) and identical(@open, earlier.open)
}

// Starts on the selected repair. One that isn't safe, takes uses from a locked color, harms its own
// pair or replaces a scene has to be confirmed.
pub fn App.choose_repair(edit self) {
  claim match (old self).chosen() {
    none => identical(self, old self)
    some(offer)
      if offer.is_safe
        and not offer.leaves_lock
        and offer.own.outcome is not :worsens
        and offer.with_new_scene.is_empty() => @has_accepted(old self)
    some(_) => @only_asks(old self, :confirm_repair)
  }

  chosen = @chosen() else return
  prove @open is some(open) and open.pair == chosen.repair.site.pair
  if concerns_about(chosen).is_empty() { @accept_repair() } else { @ask(:confirm_repair) }
}

pub fn App.confirm_repair(edit self) {
  spec was_asked = old @dialog == :confirm_repair and (old self).chosen() is not none
  claim if was_asked { @has_accepted(old self) } else { identical(self, old self) }

  if @dialog == :confirm_repair { @accept_repair() }
}

fn App.accept_repair(edit self) {
  chosen = @chosen() else return
  name = chosen.repair.split_name
  if chosen.repair.is_split() { @open_dialog(:name_split, name) } else { @apply_repair(name) }
}

spec fn App.can_apply(self, split_name: Str) -> Bool {
  @chosen() is some(offer)
    and Repair { ..offer.repair, split_name }.applied_to(@review.document.palette) succeeds
}

pub fn App.submit_split_name(edit self) {
  spec given = (old @typed).trim()
  spec is_usable =
    old @dialog == :name_split and not given.is_empty() and (old self).can_apply(given)
  claim if is_usable { @has_applied(old self, given) } else { identical(@review, old @review) }

  if @dialog != :name_split { return }
  name: Text = @typed.trim()
  if name.is_empty() { @notice = "The new color needs a name." } else { @apply_repair(name) }
}

fn App.apply_repair(edit self, split_name: Str) {
  claim if (old self).can_apply(split_name) {
    @has_applied(old self, split_name) and @dialog is none
  } else {
    identical(self, App { ..old self, notice: @notice })
  }

  claim if (old self).chosen() is some(offer) {
    every concern: Concern {
      concern.applies_to(offer)
        or concern.is_avoided(
          old @review.document.palette,
          @review.document.palette,
          offer.repair.site.pair,
        )
    }
  }

  chosen = @chosen() else return
  proof preview_raises_every_harm(chosen, split_name, @review.document.palette)
  @review.apply(Repair { ..chosen.repair, split_name }) catch e {
    @notice = match e {
      Refusal(reason) => reason.message
      Flaw(_) => panic("the repair was previewed, and its name makes no flaw")
    }

    return
  }

  @open = worst_pair(@review)
  @reset_view()
  @notice = @review.document.repairs.last() else panic("a repair was just recorded")
}

pub fn App.ask_for_color(edit self, side: Side) {
  // The tester is about to type, and without a prompt that would run as commands.
  claim if old @open is not none { @only_asks(old self, :type_color(side)) }

  if @open is none { return }
  @ask(:type_color(side))
  if @dead_end(side) is some(reason) { @notice = reason }
}

// Why the prompt for this side can accept nothing.
fn App.dead_end(self, side: Side) -> Text? {
  (site, current) = ((try @open).site(side), @palette())
  (try refusal.dead_end(current, site)).message(current.colors[site.color(current)].name)
}

pub fn App.submit_color(edit self, side: Side) {
  if @dead_end(side) is some(reason) {
    @notice = reason
    return
  }

  replacement = Replacement.parse(@palette(), @typed) else {
    @notice = "That's neither a color's name nor #rrggbb or #rrggbbaa."
    return
  }

  edit open = @open else return
  open.try_color(@review.document.palette, side, replacement) catch e {
    @notice = match e {
      Flaw(flaw) => "That color is refused: {flaw.message}."
      Refusal(reason) => reason.message
    }

    return
  }

  @close_dialog()
}

pub fn App.ask_for_symbol(edit self) {
  claim if old @open is not none { @only_asks(old self, :describe_symbol) }

  pair = (@open else return).pair
  @ask(:describe_symbol, @palette().pairs[pair].symbol?.note else "")
  if @palette().failures(pair).is_empty() { @notice = "This pair passes, so it needs no symbol." }
}

pub fn App.submit_symbol(edit self) {
  spec is_needed =
    old @open is some(open) and not (old @review.document.palette).failures(open.pair).is_empty()
  claim if not is_needed { identical(self, old self) }

  // It's for the pair on the screen, and is one decision to undo.
  claim if is_needed and old @open is some(open) {
    @review.follows(old @review, open.pair)
      and @review.document.palette.pairs[open.pair].symbol is some(symbol)
      and identical(
        @review.document.palette,
        (old @review.document.palette).with_symbol(open.pair, symbol.note),
      )
  }

  pair = (@open else return).pair
  if @palette().failures(pair).is_empty() { return }
  @review.request_symbol(pair, if @typed.is_blank() { "any symbol" } else { @typed.trim() })
  @open = worst_pair(@review)
  @reset_view()
  @notice = "Requested a symbol for {@palette().pairs[pair].title()}."
}

pub fn App.undo(edit self) {
  // It takes back just the last decision, and shows its pair.
  claim every earlier: Review {
    every decided: Size {
      if (old @review).follows(earlier, decided) {
        identical(@review, earlier) and @open?.pair == decided
      }
    }
  }

  pair = @review.undo() else {
    @notice = "There's nothing to undo."
    return
  }

  @open = OpenPair.new(@review.document.palette, pair)
  @reset_view()
  @notice = "Undone."
}

pub fn App.has_unsaved_work(self) -> Bool {
  @source.is_in_doubt() or @review.document != @source.saved
}

// Returns whether it saved. If it didn't, the screen says why. If it has to ask first, the question
// keeps `next`.
pub fn App.save(edit self, next: AfterSave, overwrites: Bool = false) -> Bool {
  // Saving and quitting never leaves work behind.
  claim if result {
    identical(@source.saved, @review.document) and not @source.is_in_doubt()
  }

  @close_dialog()
  @source.save(@review.document, overwrites) catch e {
    if e.reason is :changed {
      @ask(:confirm_overwrite(next))
    } else if @source.is_in_doubt() {
      @notice = "The file may be the old one or the new, so save again: {e.reason}"
    } else {
      @notice = "Not saved: {e.reason}"
    }

    return false
  }

  @notice = "Saved the palette and the findings."
  true
}
