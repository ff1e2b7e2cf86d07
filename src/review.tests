import random
import ./check { Score }
import ./color { Rgba }
import ./fixtures { Paint, Pick, Sketch, ammo, game, health, rgba, hint, price, teams }
import ./palette { Viewing }
import ./site { Scope, Side, Site }

fn fresh() -> Review { Review.new(Document { palette: game() }) }

fn hint_repair(side: Side, scope: Scope) -> Repair {
  Repair.new(game(), Site { pair: hint, side, scope }, :digits(rgba("#999999")))
}

test "a repair updates the queue, and is recorded with what it broke and fixed" {
  var review = fresh()
  review.apply(hint_repair(:front, :shared))
  expect review.queue == [teams, price, health]
  expect review.document.repairs
    == ["Changed gray from #666666 to #999999. Broke Shop: Price. Fixed HUD: Hint; HUD: Ammo."]
}

test "a split is recorded with its scope" {
  (scope, ending) = each(
    (Scope.screen, "HUD. Fixed HUD: Hint; HUD: Ammo."),
    (Scope.pair, "HUD: Hint. Fixed HUD: Hint."),
  )
  var review = fresh()
  review.apply(hint_repair(:front, scope))
  expect review.document.repairs == ["Split gray-hud #999999 off gray #666666 for {ending}"]
}

test "a name is recorded with both colors and its scope" {
  (scope, ending) = each(
    (Scope.shared, "everywhere. Broke Shop: Price. Fixed HUD: Hint; HUD: Ammo."),
    (Scope.screen, "for HUD. Fixed HUD: Hint; HUD: Ammo."),
    (Scope.pair, "for HUD: Hint. Fixed HUD: Hint."),
  )
  var review = fresh()
  review.apply(Repair.new(game(), Site { pair: hint, side: :front, scope }, :named(fixtures.paper)))
  expect review.document.repairs == ["Used paper #f0f0f0 in place of gray #666666 {ending}"]
  expect review.undo() == hint and review == fresh()
}

test "a refused repair leaves nothing to undo" {
  var review = fresh()
  expect review.apply(hint_repair(:back, :shared)) fails :locked
  expect review.undo() is none
}

test "decisions are undone one at a time, the latest first" {
  var review = fresh()
  review.request_symbol(teams, "shapes")
  review.apply(hint_repair(:front, :screen))
  expect review.queue == [health]
  expect review.undo() == hint
  expect review.queue == [health, hint, ammo]
  expect review.undo() == teams
  expect review == fresh()
}

test "the pairs that are counted as excused are those that fail and aren't queued" (
  sketch: Sketch,
) {
  current = sketch.palette()
  review = Review.new(Document { palette: current })
  failing =
    palette.positions(current.pairs.size).count(pair => not current.failures(pair).is_empty())
  expect review.excused_count() == failing - review.queue.size
}

type Step = request(Pick) | repair(Pick, Paint) | undo | reopen | edit_by_hand(Pick, Paint)

// The score that the tester accepted for a pair in a viewing, for as long as that stands.
type Accepted = Map<(Size, Viewing), Score>

// The review that opens from a save, once this color has been given that value in the file.
fn Review.reopened(self, color: Size, value: Rgba) -> Review {
  named = @document.palette.colors[color]
  entry = `"name":"` + named.name + `","value":"`
  file = @document.to_json().replace("{entry}{named.value}", "{entry}{value}")
  Review.new(palette_file.parse(file))
}

// Checks the queue against a plain model after each step, and returns how many excuses were ended
// by a lower score.
fn follow_excuses(opened: Palette, steps: [Step]) -> Int {
  var review = Review.new(Document { palette: opened })
  var accepted = Accepted(), earlier = List<Accepted>(), lowered = 0
  for at, pair in opened.pairs {
    for viewing in opened.viewings(at) {
      if pair.accepted(viewing) is some(score) { accepted[(at, viewing)] = score }
    }
  }

  for step in steps {
    was = copy review.document.palette
    match step {
      :request(pick) => {
        pair = pick.among(was.pairs.size)
        review.request_symbol(pair, "star")
        earlier.push(accepted)
        for viewing in was.viewings(pair) { accepted[(pair, viewing)] = was.score(pair, viewing) }
      }
      :repair(pick, paint) => {
        sites = fixtures.open_sites(was)
        if sites.is_empty() { continue }
        repair = Repair.new(was, sites[pick.among(sites.size)], :digits(paint.value()))
        review.apply(repair) catch palette.Flaw(_) { continue }
        earlier.push(accepted)
      }
      :undo => {
        _ = review.undo()
        accepted = earlier.pop() else accepted
      }
      :reopen => {
        review = review.reopened(0, was.colors[0].value)
        earlier.clear()
      }
      :edit_by_hand(pick, paint) => {
        review = review.reopened(pick.among(was.colors.size), paint.value()) catch e {
          expect not paint.value().is_opaque() and e.message.contains("translucent")
          continue
        }

        earlier.clear()
      }
    }

    now = review.document.palette
    for at, pair in now.pairs {
      var is_due = false
      for viewing in now.viewings(at) {
        score = now.score(at, viewing)
        is_lower = accepted.get((at, viewing)) is some(lowest) and score < lowest
        is_failing = score < pair.target.minimum
        if is_lower { lowered += 1 }
        if is_lower or not is_failing { _ = accepted.swap_remove((at, viewing)) }
        if is_failing and not accepted.has((at, viewing)) { is_due = true }
      }

      expect review.queue.has(at) == is_due
    }
  }

  lowered
}

test "a failure is out of the queue just while it's no worse than was accepted" (
  sketch: Sketch,
  steps: [Step; 12],
) {
  _ = follow_excuses(sketch.palette(), steps)
}

test "that holds through a long review of an example, in which many excuses end" {
  var rng = random.new(each(1, 2)), steps = List<Step>()
  for _ in 0..300 {
    pick = Pick { number: u8(rng.below(256)) }
    paint = Paint.scattered(u32(rng.below(1000)))
    kinds = [Step.request(pick), :repair(pick, paint), :undo, :reopen, :edit_by_hand(pick, paint)]
    steps.push(kinds[rng.below(kinds.size)])
  }

  example = palette_file.parse(each(fixtures.skirmish, fixtures.overlay)).palette
  expect follow_excuses(example, steps) >= 10
}
