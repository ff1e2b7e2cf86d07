// Generated sessions, with the rules checked after each move.
import io
import random
import system { FakeDisk, FakeLog }
import ../fixtures { Paint }
import ../palette { Palette }
import ../palette_file { Document }
import ../preview { Preview }
import ../review { Review }
import ../site { Side }
import ../source { Source }
import ./tester { Tester, down, escape, question, right, up }

with Fs, Disk, FileInfo, FileControl = FakeDisk.new(), Log = FakeLog.new()

type Move =
  | browse
  | shift_scope
  | select
  | apply
  | symbol
  | undo
  | try_digits(Side, Paint)
  | try_name(Side, fixtures.Pick)
  | save
  | open_above

fn Move.keys(self) -> Text {
  match self {
    :browse => "n"
    :shift_scope => right
    :select => down
    :apply => "\r"
    :symbol => "r"
    :undo => "u"
    :try_digits(:front, _) | :try_name(:front, _) => "f"
    :try_digits(:back, _) | :try_name(:back, _) => "b"
    :save => "s"
    :open_above => "a{up}\r"
  }
}

// The names of the locked colors that the selected repair would take a use from.
fn Tester.locks_at_stake(self) -> List<Text> {
  was = @app.palette()
  now = (@app.chosen() else return []).repair.applied_to(was)
  var names = List<Text>()
  for at, pair in was.pairs {
    for side in Side.all {
      named = was.colors[side.of(pair)]
      if named.is_locked and side.of(now.pairs[at]) != side.of(pair) { names.push(named.name) }
    }

    for scene, used in pair.scenes {
      named = was.colors[used]
      if named.is_locked and now.pairs[at].scenes[scene] != used { names.push(named.name) }
    }
  }

  names
}

// What the question has to say, if the selected repair would lower a failing score of its own pair
// and break nothing there.
fn Tester.fall_at_stake(self) -> Text? {
  (was, repair) = (@app.palette(), (try @app.chosen()).repair)
  (now, pair) = (repair.applied_to(was), repair.site.pair)
  lowered = now.failures(pair).filter(each => now.score(pair, each) < was.score(pair, each))
  if lowered.any(each => was.passes(pair, each)) { return none }
  lowest = try lowered.min_by(each => now.score(pair, each))
  vision = was.visions[lowest.vision].name
  "from {was.score(pair, lowest)} to {now.score(pair, lowest)} under {vision}"
}

// The scene that the selected repair would give another color of the palette, that color, and the
// titles of the pairs.
fn Tester.scene_at_stake(self) -> (Text, Text, List<Text>)? {
  was = @app.palette()
  now = (try @app.chosen()).repair.applied_to(was)
  if now.colors.size > was.colors.size { return none }
  changed =
    palette.positions(was.pairs.size).filter(at => now.pairs[at].scenes != was.pairs[at].scenes)
  (from, to) = (was.pairs[try changed.first()].scenes, now.pairs[changed[0]].scenes)
  scene = try palette.positions(from.size).first_where(at => from[at] != to[at])
  titles = changed.map(at => was.pairs[at].title())
  (was.colors[from[scene]].name, was.colors[to[scene]].name, titles)
}

fn Tester.make(edit self, move: Move) {
  is_unsafe = move is :apply and @app.chosen()?.is_safe == false
  locked = if move is :apply { @locks_at_stake() } else { [] }
  fall = if move is :apply { @fall_at_stake() } else { none }
  swap = if move is :apply { @scene_at_stake() } else { none }
  screen = @press(move.keys())
  expect screen.contains("This repair isn't safe") == is_unsafe
  expect locked.all(name => screen.contains("{name} is locked"))
  if fall is some(words) { expect question(screen).contains(words) }
  if swap is some((from, to, titles)) {
    count = titles.size.with_noun("pair", "pairs")
    expect question(screen).contains("{to} replaces {from} as a scene in {count}: {titles[0]}")
  }

  needs_yes = is_unsafe or not locked.is_empty() or fall is not none or swap is not none
  expect (@app.dialog == :confirm_repair) == needs_yes
  if needs_yes { _ = @press("y") }
  if move is :symbol | :try_digits(_, _) | :try_name(_, _) {
    expect (@app.dialog is none) == (@app.open is none)
  }

  if swap is some((from, to, titles)) {
    expect @last_record().ends_with(" Replaced the scene {from} with {to} in {titles.join("; ")}.")
  }

  if @app.dialog is none { return }
  if move is :try_digits(_, paint) { _ = @press("{paint.value()}") }
  if move is :try_name(_, pick) {
    name = copy @app.palette().colors[pick.among(@app.palette().colors.size)].name
    _ = @press(name)
  }

  _ = @press("\r{escape}")
}

// Each pair has the colors and the score that the preview gave it, or else those that it had.
fn expect_as_previewed(offer: Preview, before: Palette, after: Palette) {
  effects = offer.others + [offer.own]
  for pair in 0..before.pairs.size {
    if effects.first_where(each => each.pair == pair) is some(effect) {
      expect after.values(pair) == effect.values
        and after.score(pair, effect.viewing) == effect.after
    } else {
      expect after.values(pair) == before.values(pair)
    }
  }
}

// Scenes that a name has made one read back as one, which palette_file's tests look at closely.
fn expect_saved(saved: Document) {
  reopened = Source.open("game.json").saved
  if saved.palette.pairs.all(pair => Set.of(pair.scenes).size == pair.scenes.size) {
    expect reopened.value == saved
  } else {
    expect io.read_text("game.json") == saved.to_json()
    expect reopened.palette.queue() == saved.palette.queue()
  }
}

// Checks the rules after each move, and returns how many pairs were broken along the way.
fn play(opened: Palette, moves: [Move]) -> Int {
  var tester = Tester.new(opened), earlier = List<Review>(), broken = 0
  var saved = tester.app.review.document
  for move in moves + [Move.save] {
    (before, offer) = (copy tester.app.review, copy tester.app.chosen())
    screen = tester.press("")
    tester.make(move)
    after = tester.app.review
    (was, now) = (before.document.palette, after.document.palette)

    if move is :undo {
      expect after == (earlier.pop() else before)
    } else if after != before {
      expect move is :apply | :symbol and tester.app.open?.pair == after.queue.first()
      earlier.push(before)
    }

    if move is :apply and offer is some(shown) {
      expect_as_previewed(shown, was, now)
      if shown.repair.replacement is :named(_) { expect now.colors == was.colors }
      returned = after.queue.count(pair => was.relies_on_symbol(pair))
      warning = "{returned} with a symbol would return to the queue"
      expect if returned > 0 {
        screen.contains(warning)
      } else {
        not screen.contains("would return")
      }
    }

    for at, named in opened.colors {
      if named.is_locked { expect now.colors[at] == named }
    }

    for pair in 0..now.pairs.size {
      if move is not :undo and now.failures(pair).any(each => was.passes(pair, each)) {
        expect move is :apply and offer?.is_safe == false and after.queue.has(pair)
        broken += 1
      }
    }

    if tester.app.chosen() is some(next) { expect next == Preview.new(now, next.repair) }
    if move is :save { saved = after.document }
    expect_saved(saved)
    expect tester.press("").contains("unsaved") == (after.document != saved)
  }

  broken
}

test "whatever the tester does, the rules hold" (sketch: fixtures.Sketch, moves: [Move; 10]) {
  set_time_limit(120s)
  _ = play(sketch.palette(), moves)
}

// Short generated sessions seldom break a pair.
test "the rules hold through a long and reckless session" {
  set_time_limit(120s)
  var rng = random.new(each(1, 2)), moves = List<Move>()
  asides = [Move.browse, :shift_scope, :symbol, :undo, :save, :open_above]
  for _ in 0..25 {
    paint = Paint.scattered(u32(rng.below(1000)))
    moves.extend([
      asides[rng.below(asides.size)],
      :try_digits(Side.all[rng.below(2)], paint),
      :apply,
    ])
  }

  moves.grow_by(50, :undo)
  expect play(palette_file.parse(each(fixtures.skirmish, fixtures.overlay)).palette, moves) >= 3
}

test "the rules hold through a session of names" {
  set_time_limit(120s)
  var rng = random.new(1), moves = List<Move>()
  asides = [Move.browse, :shift_scope, :symbol, :save, :open_above]
  for _ in 0..15 {
    pick = fixtures.Pick { number: u8(rng.below(256)) }
    moves.extend([asides[rng.below(asides.size)], :try_name(Side.all[rng.below(2)], pick), :apply])
  }

  moves.grow_by(30, :undo)
  expect play(palette_file.parse(each(fixtures.skirmish, fixtures.overlay)).palette, moves) >= 3
}
