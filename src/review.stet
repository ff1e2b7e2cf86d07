// A tester's decisions about a palette, and undoing them.
import ./affected
import ./palette { Palette, Viewing }
import ./palette_file { Document }
import ./preview { Preview }
import ./repair { Repair }
import ./rules { keeps_locks }

// The pair that a decision was about, and the document as it was before.
data Decision { pair: Size, before: Frozen<Document> }

pub type Review {
  opened: Frozen<Document>,
  decisions: List<Decision>,
  pub readonly document: Frozen<Document>,
  pub readonly queue: List<Size>,
}
  // A color that was locked when the review began is the same after any decisions and undos, and
  // no series of repairs takes its last use.
  claim keeps_locks(@opened.palette, @document.palette)
  claim every decision in @decisions { keeps_locks(@opened.palette, decision.before.palette) }
  claim every method { identical(@opened, old @opened) }

  // The queue is never out of date, or out of order.
  claim @queue == @document.palette.queue()
  claim every pair in 0..@document.palette.pairs.size {
    @queue.has(pair) == @document.palette.needs_review(pair)
  }

pub fn Review.new(take opened: Document) -> Review {
  claim identical(result.opened.palette, opened.palette)

  document = Frozen.of(opened)
  Review { opened: document, decisions: [], queue: document.palette.queue(), document }
}

// How many pairs rely on a symbol. It's asked at every event, so it doesn't score them again.
pub fn Review.excused_count(self) -> Int {
  pairs = @document.palette.pairs
  pairs.count(pair => pair.has_excuse()) - @queue.count(at => pairs[at].has_excuse())
}

// Where the pair stands, in words.
pub fn Review.standing(self, pair: Size) -> Text {
  if @queue.find(pair) is some(place) { return "{place + 1} of {@queue.size}" }
  if @document.palette.relies_on_symbol(pair) { "needs its symbol" } else { "passes" }
}

// Whether this review is `earlier` and one more decision, about this pair, for `undo` to take back.
pub spec fn Review.follows(self, earlier: Review, pair: Size) -> Bool {
  identical(@opened, earlier.opened)
    and identical(@decisions, earlier.decisions + [Decision { pair, before: earlier.document }])
}

pub fn Review.apply(edit self, repair: Repair) {
  require repair.fits(@document.palette)
  claim if fails { identical(self, old self) }
  claim if succeeds {
    identical(@document.palette, repair.applied_to(old @document.palette))
  }

  claim if repair.applied_to(old @document.palette) succeeds { succeeds }
  claim if succeeds { @follows(old self, repair.site.pair) }

  // The record of repairs gains one entry, and loses none.
  claim if succeeds {
    @document.repairs.size == old @document.repairs.size + 1
      and (old @document.repairs).is_prefix_of(@document.repairs)
  }

  // Every pair that it breaks is in the queue.
  claim every pair in 0..@document.palette.pairs.size {
    every viewing: Viewing {
      if (old @document.palette).has_viewing(pair, viewing)
          and (old @document.palette).passes(pair, viewing) {
        @document.palette.passes(pair, viewing) or @queue.has(pair)
      }
    }
  }

  after = repair.applied_to(@document.palette)
  repairs = @document.repairs + [describe(repair, @document.palette)]
  @decide(repair.site.pair, Document { palette: after, repairs })
}

pub fn Review.request_symbol(edit self, pair: Size, note: Str) {
  require pair < @document.palette.pairs.size
  claim identical(@document.palette, (old @document.palette).with_symbol(pair, note))
  claim @document.repairs == old @document.repairs
  claim @follows(old self, pair)

  after = @document.palette.with_symbol(pair, note)
  @decide(pair, Document { palette: after, repairs: @document.repairs })
}

fn Review.decide(edit self, pair: Size, take after: Document) {
  proved require keeps_locks(@document.palette, after.palette)

  @decisions.push(Decision { pair, before: @document })
  @queue = after.palette.queue()
  @document = Frozen.of(after)
}

// Takes back the last decision, and returns the pair that it was about.
pub fn Review.undo(edit self) -> Size? {
  claim (result is none) == (old @decisions).is_empty()
  claim if result is none { identical(self, old self) }

  // It goes back exactly: the palette, the excuses, the record, the queue and what's left to undo.
  claim every earlier: Review {
    every pair: Size {
      if (old self).follows(earlier, pair) { result == pair and identical(self, earlier) }
    }
  }

  last = try @decisions.pop()
  @queue = last.before.palette.queue()
  @document = last.before
  last.pair
}

// The repair as the saved file tells it.
fn describe(repair: Repair, before: Palette) -> Text {
  original = before.colors[repair.site.color(before)]
  pair = before.pairs[repair.site.pair]
  (value, replaced) = (repair.value(before), "{original.name} {original.value}")
  extent: Text = match repair.site.scope {
    :shared => "everywhere"
    :screen => "for {pair.screen}"
    :pair => "for {pair.title()}"
  }

  action = match repair.replacement {
    :named(color) => "Used {before.colors[color].name} {value} in place of {replaced} {extent}."
    :digits(_) if repair.is_split() => "Split {repair.split_name} {value} off {replaced} {extent}."
    :digits(_) => "Changed {original.name} from {original.value} to {value}."
  }

  offer = Preview.new(before, repair)
  broken = sentence("Broke", affected.titles(offer, before, each => each.outcome is :breaks))
  fixed = sentence("Fixed", affected.titles(offer, before, each => each.outcome is :fixes))
  scenes = affected.scene_change(offer, before).map(change => {
    sentence("Replaced the scene {change.from} with {change.to} in", change.titles)
  })

  action + broken + fixed + (scenes else "")
}

fn sentence(verb: Str, titles: [Text]) -> Text {
  if titles.is_empty() { "" } else { " {verb} {titles.join("; ")}." }
}
