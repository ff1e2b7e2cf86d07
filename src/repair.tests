import ./fixtures {
  ammo, game, gray, health, rgba, hint, moved, panel, paper, price, repaired, teams,
}
import ./site { Scope }

fn fronts(current: Palette) -> List<Text> {
  current.pairs.map(pair => current.colors[pair.front].name)
}

test "changing a shared color fixes some pairs, and queues one that it breaks" {
  after = repaired(game(), hint, :front, :shared, "#999999")
  expect after.colors[gray].value == rgba("#999999") and after.colors.size == 5
  expect after.queue() == [teams, price, health]
}

test "a split for the screen moves that screen's uses" {
  after = repaired(game(), hint, :front, :screen, "#999999")
  expect fronts(after) == ["gray-hud", "gray", "red", "red", "gray-hud"]
  expect after.colors == game().colors + [NamedColor { name: "gray-hud", value: rgba("#999999") }]
  expect after.queue() == [teams, health]
}

test "a split for the pair moves one use, and each split gets a name of its own" {
  once = repaired(game(), hint, :front, :pair, "#999999")
  expect once.queue() == [teams, health, ammo]
  twice = repaired(once, ammo, :front, :pair, "#aaaaaa")
  expect fronts(twice) == ["gray-hud", "gray", "red", "red", "gray-hud-2"]
}

test "a split can't take another color's name" {
  site = Site { pair: hint, side: :front, scope: :pair }
  expect Repair { site, replacement: :digits(rgba("#ffffff")), split_name: "panel" }.applied_to(
    game()
  ) fails :name_taken
}

test "a locked color can't be changed, but a use can be split off it" {
  expect repaired(game(), hint, :back, :shared, "#000000") fails :locked
  after = repaired(game(), hint, :back, :pair, "#000000")
  expect after.colors[panel] == game().colors[panel]
  expect after.colors[after.pairs[hint].back]
    == NamedColor { name: "panel-hud", value: rgba("#000000") }
}

test "a split can't take every use of a color" {
  expect repaired(game(), hint, :back, :screen, "#000000") fails :last_use
  expect repaired(game(), teams, :back, :pair, "#0000ff") fails :last_use
}

test "splits of one use at a time stop short of a locked color's last" {
  once = repaired(game(), hint, :back, :pair, "#000000")
  twice = repaired(once, ammo, :back, :pair, "#000000")
  expect repaired(twice, health, :back, each(Scope.screen, Scope.pair), "#000000") fails :last_use
}

test "a color that meets itself can be split" {
  same = Palette.new(game().colors, fixtures.visions, [Pair { ..game().pairs[hint], back: gray }])
  expect repaired(same, 0, :front, :shared, "#ffffff").queue() == [0]
  expect repaired(same, 0, :front, :pair, "#ffffff").queue().is_empty()
}

test "a pair with a symbol rejoins the queue when it fails under another vision" {
  marked = game().with_symbol(health, "heart")
  expect not repaired(marked, teams, :front, :shared, "#ff2424").queue().has(health)
  expect repaired(marked, teams, :front, :shared, "#800000").queue().has(health)
}

test "a pair with a symbol rejoins the queue if it's fixed, and then broken as it was before" {
  fixed = repaired(game().with_symbol(hint, "outline"), ammo, :front, :shared, "#999999")
  broken = repaired(fixed, price, :front, :shared, "#666666")
  expect broken.queue().has(hint) and broken.pairs[hint].symbol?.note == "outline"
}

// The price is on paper, which is otherwise only a scene: its own, and one on this screen.
fn with_paper_as_scene(screen: Str) -> Palette {
  Palette.new(game().colors, fixtures.visions, [
    Pair { ..game().pairs[price], scenes: [paper] },
    Pair { ..game().pairs[hint], screen, scenes: [gray, paper] },
  ])
}

fn scenes(current: Palette) -> List<Text> {
  current.pairs.map(pair => pair.scenes.map(scene => current.colors[scene].name).join(" "))
}

test "a split for the screen moves that screen's scenes, and another's keep the color in use" {
  after = repaired(with_paper_as_scene("HUD"), 0, :back, :screen, "#ffffff")
  expect scenes(after) == ["paper-shop", "gray paper"]
  expect repaired(with_paper_as_scene("Shop"), 0, :back, :screen, "#ffffff") fails :last_use
}

test "a split for the pair moves no scene, not even its own" {
  after = repaired(with_paper_as_scene("Shop"), 0, :back, :pair, "#ffffff")
  expect scenes(after) == ["paper", "gray paper"] and after.pairs[0].back != paper
}

test "a symbol's excuse follows a scene that's split off" {
  marked = Palette.new(game().colors, fixtures.visions, [
    Pair { ..game().pairs[price], screen: "HUD" },
    Pair { ..game().pairs[hint], scenes: [paper] },
    game().pairs[price],
  ]).with_symbol(1, "star")
  after = repaired(marked, 0, :back, :screen, "#ffffff")
  expect scenes(after)[1] == "paper-hud" and after.relies_on_symbol(1)
}

test "a name moves the uses in its scope, and leaves the colors as they were" {
  (scope, expected) = each(
    (Scope.shared, "paper paper red red paper"),
    (Scope.screen, "paper gray red red paper"),
    (Scope.pair, "paper gray red red gray"),
  )
  after = moved(game(), hint, :front, scope, paper)
  expect fronts(after).join(" ") == expected and after.colors == game().colors
}

test "a name may be a locked color's, and may take an unlocked color's last use" {
  after = moved(game(), teams, :back, each(Scope.all), panel)
  expect after.pairs[teams].back == panel and after.colors == game().colors
}

test "a name can't take a locked color's last use" {
  expect moved(game(), hint, :back, :shared, paper) fails :locked
  expect moved(game(), hint, :back, :screen, paper) fails :last_use
  twice = moved(moved(game(), hint, :back, :pair, paper), ammo, :back, :pair, paper)
  expect moved(twice, health, :back, :pair, paper) fails :last_use
}

test "a side can't be given the color that it has" {
  expect moved(game(), hint, :front, each(Scope.all), gray) fails :same_color
}

test "a name moves the scenes in its scope" {
  (scope, expected) = each(
    (Scope.shared, "red, gray red"),
    (Scope.screen, "red, gray paper"),
    (Scope.pair, "paper, gray paper"),
  )
  after = moved(with_paper_as_scene("HUD"), 0, :back, scope, fixtures.red)
  expect scenes(after).join(", ") == expected
}
