import ./fixtures { Sketch, ammo, game, health, hex, hint, price, teams }
import ./repair { Scope, Side, Site }

fn fresh() -> Review { Review.new(Document { palette: game() }) }

fn hint_repair(side: Side, scope: Scope) -> Repair {
  Repair.new(game(), Site { pair: hint, side, scope }, hex("#999999"))
}

test "a repair updates the queue, and is recorded with what it broke and fixed" {
  var review = fresh()
  review.apply(hint_repair(:front, :shared))
  expect review.queue == [teams, price, health]
  expect review.document.repairs
    == ["Changed gray from #666666 to #999999. Broke Shop: Price. Fixed HUD: Hint; HUD: Ammo."]
}

test "a split is recorded with its scope" {
  (scope, ending) = each(
    (Scope.screen, "HUD. Fixed HUD: Hint; HUD: Ammo."),
    (Scope.pair, "HUD: Hint. Fixed HUD: Hint."),
  )
  var review = fresh()
  review.apply(hint_repair(:front, scope))
  expect review.document.repairs == ["Split gray-hud #999999 off gray #666666 for {ending}"]
}

test "a refused repair leaves nothing to undo" {
  var review = fresh()
  expect review.apply(hint_repair(:back, :shared)) fails :locked
  expect review.undo() is none
}

test "decisions are undone one at a time, the latest first" {
  var review = fresh()
  review.request_symbol(teams, "shapes")
  review.apply(hint_repair(:front, :screen))
  expect review.queue == [health]
  expect review.undo() == hint
  expect review.queue == [health, hint, ammo]
  expect review.undo() == teams
  expect review == fresh()
}

test "the pairs that are counted as excused are those that fail and aren't queued" (
  sketch: Sketch,
) {
  current = sketch.palette()
  review = Review.new(Document { palette: current })
  failing = palette.positions(current.pairs.size)
    .count(pair => not current.failing_visions(pair).is_empty())
  expect review.excused_count() == failing - review.queue.size
}
