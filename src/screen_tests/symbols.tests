// Requesting a symbol, and how long it keeps its pair out of the queue.
import io
import system { FakeDisk, FakeLog }
import ../fixtures { game, teams }
import ./tester { Tester, dim_hints, has_row, question, saved_palette }

with Fs, Disk, FileInfo, FileControl = FakeDisk.new(), Log = FakeLog.new()

test "r requests a symbol, and the pair comes back with it if a repair breaks it further" {
  var tester = Tester.new(game())
  expect tester.press("nrquiet heart\r").contains("3 to review · 1 with a symbol · 1 passing")
  _ = tester.press("f#800000\r\ry")
  expect tester.press("").contains("HUD: Health · 1 of 3")
  expect tester.press("").contains("Symbol requested: quiet heart")
}

test "a request that's left blank is for any symbol" {
  var tester = Tester.new(game())
  _ = tester.press("r \r")
  expect tester.app.palette().pairs[teams].symbol?.note == "any symbol"
}

test "a second request starts from the first one's note, and can be undone" {
  var tester = Tester.open(fixtures.skirmish)
  _ = tester.press("rstar\r")
  tester.go_to("Map: Red and green teams")
  expect question(tester.press("r")).contains("star") and tester.app.typed == "star"
  expect tester.press(" and ring\rs").contains("7 to review · 1 with a symbol")
  expect saved_palette().pairs.filter_map(pair => pair.symbol?.note) == ["star and ring"]

  screen = tester.press("u")
  expect screen.contains("Undone.") and screen.contains("Symbol requested: star")
  expect not screen.contains("ring")
}

fn with_symbol_for_hints() -> Tester {
  var tester = Tester.open(dim_hints)
  expect tester.press("nrstar\r").contains("Shop: Prices · 1 of 1")
  tester
}

fn Tester.change_hint(edit self, value: Str) -> Text {
  @go_to("HUD: Hints", "Change shared")

  // A darker hint has to be confirmed.
  @press("f{value}\r\ry")
}

test "a safe repair that makes a pair with a symbol worse returns it to the queue" {
  var tester = with_symbol_for_hints()
  tester.go_to("Shop: Prices", "Change shared")
  screen = tester.press("b#525252\r")
  expect has_row(screen, ["✓ safe", "#525252"])
  expect has_row(screen, ["worse", "◆ HUD: Hints", "2.68→1.00"])
  expect screen.contains("◆ 1 with a symbol would return to the queue: HUD: Hints")

  after = tester.press("\rs")
  expect after.contains("HUD: Hints · 1 of 1") and after.contains("Symbol requested: star")
  expect io.read_text("game.json").contains(`{"pair":"HUD: Hints","status":"needs_review"`)

  expect tester.press("u").contains("Shop: Prices · 1 of 1")
  expect tester.press("").contains("1 to review · 1 with a symbol")
}

test "a preview says that its own pair would return to the queue, but only if it would" {
  var tester = with_symbol_for_hints()
  _ = tester.change_hint("#666666")
  tester.go_to("HUD: Hints", "Change shared")
  expect not tester.press("f#525252\r").contains("return to the queue")
  expect tester.press("f#515151\r").contains("would return to the queue: HUD: Hints")
  _ = tester.press("\ry")
  tester.go_to("HUD: Hints", "Change shared")
  expect not tester.press("f#505050\r").contains("return to the queue")
}

test "an excuse lasts down to the score at the request, and once ended needs a new request" {
  var tester = with_symbol_for_hints()
  for value in ["#666666", "#5a5a5a", "#525252"] {
    expect tester.change_hint(value).contains("1 to review · 1 with a symbol")
  }

  for value in ["#515151", "#525252"] {
    expect tester.change_hint(value).contains("2 to review · 0 with a symbol")
  }

  expect tester.press("nr\r").contains("1 to review · 1 with a symbol")
}

test "a color that's edited by hand is held to the score at the request" {
  (value, count) = each(("#5a5a5a", "1 to review"), ("#515151", "2 to review"))
  var tester = with_symbol_for_hints()
  _ = tester.change_hint("#666666")
  _ = tester.press("qs")
  var reopened = Tester.open(io.read_text("game.json").replace("#666666", value))
  expect reopened.press("").contains(count)
}

test "an older file's excuses take the scores that it opens with" {
  symbol = `"symbol": {"note": "any symbol", "excuses": ["Typical"]}`
  var tester = Tester.open(dim_hints.replace("4.5", "4.5, {symbol}"))
  expect tester.press("").contains("1 to review") and not tester.press("").contains("unsaved")
  expect tester.change_hint("#515151").contains("2 to review")
}

test "a symbol holds each scene to its own score, and to its kind of target" {
  (from, to, count) = each(
    ("#101820", "#202830", 0),
    ("#101820", "#d0d0d0", 1),
    ("#f0f0f0", "#f4f4f4", 1),
    (`["night","snow"]`, `["snow","night"]`, 0),
    (`"contrast":4.50`, `"contrast":7`, 0),
    (`"contrast":4.50`, `"distance":50`, 1),
  )
  var tester = Tester.open(fixtures.hud)
  _ = tester.press("rstar\rqs")
  saved = io.read_text("game.json")
  expect saved.contains(from)
  var reopened = Tester.open(saved.replace(from, to))
  expect reopened.press("").contains("{count} to review")
}
