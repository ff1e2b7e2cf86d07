import system { FakeDisk, FakeLog }
import ./fixtures { game, hint, teams }

with Fs, Disk, FileInfo, FileControl = FakeDisk.new(), Log = FakeLog.new()

fn original() -> Document { Document { palette: game() } }

fn marked(pair: Size) -> Frozen<Document> {
  Frozen.of(Document { palette: game().with_symbol(pair, "star") })
}

fn opened() -> Source {
  io.save("game.json", original().to_json())
  Source.open("game.json")
}

fn file_holds(document: Document) -> Bool { io.read_text("game.json") == document.to_json() }

// A save makes fewer calls to the disk than this, even if it's taken back.
const max_calls = 60

fn Source.saves(edit self, document: Frozen<Document>, overwrites: Bool = false) -> Bool {
  @save(document, overwrites) catch _ { return false }
  true
}

test "whichever call fails, a save that fails leaves the file as it was" {
  var source = opened()
  Fs.failing_calls = [each(0..max_calls)]
  is_saved = source.saves(marked(teams), overwrites: each(false, true))
  Fs.failing_calls = []

  kept = if is_saved { marked(teams) } else { Frozen.of(original()) }
  expect file_holds(kept.value) and source.saved == kept and not source.is_in_doubt()
  Disk.restart(each(0..3))
  expect file_holds(kept.value)
}

test "a failed overwrite leaves what something else made of the file" {
  var source = opened()
  is_removed = each(false, true)
  if is_removed { io.remove("game.json") } else { io.save("game.json", "theirs") }
  expect source.save(marked(teams), false) fails io.Error { reason: :changed, .. }

  Fs.failing_calls = [each(0..max_calls)]
  is_saved = source.saves(marked(teams), overwrites: true)
  Fs.failing_calls = []
  if is_saved {
    expect file_holds(marked(teams).value)
  } else if is_removed {
    expect not io.exists("game.json")
  } else {
    expect io.read_text("game.json") == "theirs"
  }
}

test "a failed save doesn't take back another tester's save of the same decision" {
  var source = opened(), other = Source.open("game.json")
  other.save(marked(teams), false)
  Fs.failing_calls = [each(0..max_calls)]
  expect not source.saves(marked(teams))
  Fs.failing_calls = []
  expect file_holds(marked(teams).value)
}

test "after a second failure, the file is as it was or is in doubt, and can be saved again" {
  var source = opened()
  Fs.failing_calls = [each(0..max_calls / 2), each(0..max_calls / 2)]
  is_saved = source.saves(marked(teams))
  Fs.failing_calls = []
  if not file_holds(original()) {
    expect file_holds(marked(teams).value) and is_saved != source.is_in_doubt()
  }

  source.save(marked(hint), false)
  expect file_holds(marked(hint).value) and not source.is_in_doubt()
}
