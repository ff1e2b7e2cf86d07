// Saving and quitting.
import io
import system { FakeDisk, FakeLog }
import ../check
import ../fixtures { game, hint }
import ../palette { Palette }
import ./tester { Tester, all_locked, down, escape, has_row, saved_palette }

with Fs, Disk, FileInfo, FileControl = FakeDisk.new(), Log = FakeLog.new()

test "nothing is saved until s is pressed, and it can be pressed again" {
  var tester = Tester.new(game())
  expect tester.press("\r").contains("unsaved") and saved_palette() == game()
  expect not tester.press("sr\rs").contains("unsaved") and saved_palette() == tester.app.palette()
  expect tester.press("u").contains("unsaved")
}

test "a panel that's made more opaque is saved so, and leaves nothing to review" {
  var tester = Tester.open(fixtures.hud)
  screen = tester.press("")
  expect has_row(screen, ["✓ safe", "#00000082 Δ8.75"])
  while tester.chosen_value() != fixtures.rgba("#00000082") { _ = tester.press(down) }
  expect tester.press("").contains("✓ 4.54")
  expect tester.press("\r").contains("Changed panel from #00000066 to #00000082.")
  _ = tester.press("qs")

  var reopened = Tester.open(io.read("game.json"))
  expect reopened.press("").contains("0 to review")
  expect reopened.app.palette().colors[1].value == fixtures.rgba("#00000082")
}

test "q asks what to do with unsaved work" {
  (key, saves, quits) = each(("s", true, true), ("d", false, true), (escape, false, false))
  var tester = Tester.new(game())
  expect tester.press("\rq").contains("Save before you quit?")
  _ = tester.press(key)
  expect tester.session.has_quit() == quits and (saved_palette() != game()) == saves
}

test "a save that fails says so, and doesn't quit" {
  var tester = Tester.new(game())
  Fs.free_bytes = 0
  screen = tester.press("\rqs")
  expect screen.contains("Not saved") and screen.contains("unsaved")
  expect not tester.session.has_quit() and saved_palette() == game()
}

test "a failed save that can't be taken back says so, and an undo doesn't hide it" {
  var tester = Tester.new(game())
  Fs.syncs_before_failure = 1
  expect tester.press("\rs").contains("may be the old one or the new") and saved_palette() != game()

  Fs.syncs_before_failure = none
  expect tester.press("uq").contains("Save before you quit?")
  _ = tester.press("s")
  expect tester.session.has_quit() and saved_palette() == game()
}

test "going back from the question about overwriting calls off the quit" {
  var tester = Tester.new(game())
  _ = tester.press("\r")
  io.save("game.json", "theirs")
  expect tester.press("qs{escape}so").contains("Saved")
  expect not tester.session.has_quit() and saved_palette() == tester.app.palette()
}

type Question = nothing | save_first | overwrite | overwrite_and_quit

// What the program should do about saving and quitting. It starts with unsaved work.
data SaveModel {
  is_file_changed: Bool,
  question: Question = :nothing,
  is_saved: Bool = false,
  has_quit: Bool = false,
}

fn SaveModel.press(edit self, key: Str, is_disk_full: Bool) {
  wants_to_quit = @question is :save_first | :overwrite_and_quit
  is_overwrite_asked = @question is :overwrite | :overwrite_and_quit
  if key == escape {
    @question = :nothing
  } else if key == "q" and @question is :nothing {
    if @is_saved { @has_quit = true } else { @question = :save_first }
  } else if key == "s" and not is_overwrite_asked and @is_file_changed {
    @question = if wants_to_quit { :overwrite_and_quit } else { :overwrite }
  } else if key == if is_overwrite_asked { "o" } else { "s" } {
    @question = :nothing
    if is_disk_full { return }
    (@is_saved, @is_file_changed, @has_quit) = (true, false, wants_to_quit)
  }
}

test "whatever the keys, a save quits just if it succeeds and was made in order to quit" {
  set_time_limit(120s)
  locked = all_locked(game().colors)
  var tester = Tester.new(Palette.new(locked, [check.typical], [game().pairs[hint]]))
  _ = tester.press("r\r")
  var model = SaveModel { is_file_changed: each(false, true) }
  if model.is_file_changed { io.save("game.json", "theirs") }

  (room, full_at) = (Fs.free_bytes, each(none, 1, 2))
  for at in 0..5 {
    (key, before) = (each("q", "s", "o", escape), model)
    Fs.free_bytes = if full_at == at { 0 } else { room }
    screen = tester.press(key)
    model.press(key, is_disk_full: full_at == at)
    expect tester.session.has_quit() == model.has_quit
    expect (io.read_text("game.json") == tester.app.review.document.to_json()) == model.is_saved

    // A key that does nothing leads nowhere new.
    if model.has_quit or model == before { return }
    expect screen.contains("has changed the file")
      == (model.question is :overwrite | :overwrite_and_quit)
  }
}
