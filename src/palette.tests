import ./fixtures { Sketch, ammo, game, health, rgba, hint, price, teams, under }

test "a pair is checked under every vision" {
  expect game().failures(hint) == under([0, 1, 2])
  expect game().failures(price).is_empty()
  expect game().failures(health) == under([1])
  expect game().failures(teams) == under([2])
}

test "the queue has the failing pairs, the worst first and ties in order" {
  expect game().worst_score(health) == 3.2 and game().worst_score(hint) == 3.31
  expect game().queue() == [teams, health, hint, ammo]
}

test "no pair in a queue is worse than the one before it, or is there twice" (sketch: Sketch) {
  generated = sketch.palette()
  queue = generated.queue()
  shares = queue.map(pair => {
    worst = F64(generated.scores(pair).sorted()[0].units) / 100.0
    target = generated.pairs[pair].target
    lowest = if target.metric is :contrast { 1.0 } else { 0.0 }
    (worst - lowest) / (F64(target.minimum.units) / 100.0 - lowest)
  })

  for at in 1..shares.size { expect shares[at - 1] < shares[at] + 0.000001 }
  expect Set.of(queue).size == queue.size
}

test "a palette with no pairs has an empty queue" {
  expect Palette.new([], fixtures.visions, []).queue().is_empty()
}

test "a symbol takes a pair off the queue, though it still fails" {
  marked = game().with_symbol(teams, "circle and triangle")
  expect marked.queue() == [health, hint, ammo]
  expect marked.failures(teams) == under([2])
}

test "a symbol excuses only failures that the tester saw, and only while they last" {
  seen = Pair {
    ..game().pairs[health],
    symbol: Symbol { note: "heart", excused: Map.of_pairs([(Viewing { vision: 2 }, 1)]) },
  }

  reopened = Palette.new(game().colors, fixtures.visions, [seen])
  expect reopened.queue() == [0]
  expect reopened.pairs[0].symbol == Symbol { note: "heart", excused: Map() }
}

test "shares that differ by less than a millionth aren't a tie" {
  colors =
    ["#ffffff", "#0a0a0a", "#090909"].map(value => NamedColor { name: value, value: rgba(value) })
  pairs = [1, 2].map(front => {
    score = check.Metric.distance.score(check.typical, colors[front].value.rgb, color.white)
    target = Target { metric: :distance, minimum: score + 0.01 }
    Pair { screen: "Map", name: "Teams", front, back: 0, target }
  })

  // Each misses by 0.01, which is a larger part of the lighter color's target.
  expect Palette.new(colors, [check.typical], pairs.reversed()).queue() == [1, 0]
}

test "a pair is checked under each vision over each of its scenes, in that order" {
  layered = Pair { ..game().pairs[teams], scenes: [1, 0] }
  current = Palette.new(game().colors, fixtures.visions, [layered])
  expect current.viewings(0).map(each => (each.vision, each.scene))
    == [(0, 0), (0, 1), (1, 0), (1, 1), (2, 0), (2, 1)]
  expect current.failures(0) == current.viewings(0)[4..]
}
