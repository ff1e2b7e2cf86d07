// Where a repair is made, and which uses of a color it reaches from there.
import ./color { Rgb }
import ./palette { Pair, Palette }

pub type Side = front | back

// The position of the color on this side of the pair.
pub fn Side.of(self, pair: Pair) -> Size {
  match self {
    :front => pair.front
    :back => pair.back
  }
}

// This side of a blend.
pub fn Side.look(self, blend: (Rgb, Rgb)) -> Rgb {
  match self {
    :front => blend.0
    :back => blend.1
  }
}

// Which of a color's uses are repaired: all of them, those on the pair's screen, or that one alone.
pub type Scope = shared | screen | pair

// What a repair replaces: the color on one side of a pair, as far as the scope goes.
pub data Site { pair: Size, side: Side, scope: Scope }

pub spec fn Site.is_for(self, pair: Size, scope: Scope) -> Bool {
  @pair == pair and @scope == scope
}

pub fn Site.color(self, current: Palette) -> Size {
  require @pair < current.pairs.size

  @side.of(current.pairs[@pair])
}

pub fn Site.is_locked(self, current: Palette) -> Bool {
  require @pair < current.pairs.size

  current.colors[@color(current)].is_locked
}

// Whether a repair here gives its value to that side of that pair.
pub fn Site.reaches(self, current: Palette, pair: Size, side: Side) -> Bool {
  require @pair < current.pairs.size, pair < current.pairs.size
  spec is_own_use = pair == @pair and side == @side
  spec is_same_color = side.of(current.pairs[pair]) == @side.of(current.pairs[@pair])
  spec is_same_screen = current.pairs[pair].screen == current.pairs[@pair].screen
  claim if @scope is :shared { result == is_same_color }
  claim if @scope is :screen { result == (is_same_color and is_same_screen) }
  claim if @scope is :pair { result == is_own_use }

  side.of(current.pairs[pair]) == @color(current) and match @scope {
    :shared => true
    :screen => current.pairs[pair].screen == current.pairs[@pair].screen
    :pair => pair == @pair and side == @side
  }
}

// Whether it gives its value to that one of the pair's scenes.
pub fn Site.reaches_scene(self, current: Palette, pair: Size, scene: Size) -> Bool {
  require @pair < current.pairs.size,
    pair < current.pairs.size,
    scene < current.pairs[pair].scenes.size
  spec is_same_color = current.pairs[pair].scenes[scene] == @side.of(current.pairs[@pair])
  spec is_same_screen = current.pairs[pair].screen == current.pairs[@pair].screen
  claim if @scope is :shared { result == is_same_color }
  claim if @scope is :screen { result == (is_same_color and is_same_screen) }
  claim if @scope is :pair { not result }

  current.pairs[pair].scenes[scene] == @color(current) and match @scope {
    :shared => true
    :screen => current.pairs[pair].screen == current.pairs[@pair].screen
    :pair => false
  }
}

pub fn Site.reaches_a_scene(self, current: Palette, pair: Size) -> Bool {
  require @pair < current.pairs.size, pair < current.pairs.size

  any scene in 0..current.pairs[pair].scenes.size { @reaches_scene(current, pair, scene) }
}

// Whether it gives its value to any color that the pair uses.
pub fn Site.reaches_pair(self, current: Palette, pair: Size) -> Bool {
  require @pair < current.pairs.size, pair < current.pairs.size

  @reaches(current, pair, :front)
    or @reaches(current, pair, :back)
    or @reaches_a_scene(current, pair)
}

pub fn Site.leaves_a_use(self, current: Palette) -> Bool {
  require @pair < current.pairs.size

  any at, pair in current.pairs {
    Side.all.any(side => side.of(pair) == @color(current) and not @reaches(current, at, side))
      or any scene, used in pair.scenes {
        used == @color(current) and not @reaches_scene(current, at, scene)
      }
  }
}

pub spec fn Site.takes_every_use(self, current: Palette) -> Bool {
  require @pair < current.pairs.size

  every at, pair in current.pairs {
    (pair.front != @color(current) or @reaches(current, at, :front))
      and (pair.back != @color(current) or @reaches(current, at, :back))
      and every scene, used in pair.scenes {
        used != @color(current) or @reaches_scene(current, at, scene)
      }
  }
}

// The pairs, with each use that's reached pointing to this color.
pub fn Site.pairs_moved_to(self, before: Palette, color: Size) -> List<Pair> {
  require @pair < before.pairs.size

  List.filled_by(before.pairs.size, at => @pair_moved_to(before, at, color))
}

fn Site.pair_moved_to(self, before: Palette, at: Size, color: Size) -> Pair {
  require @pair < before.pairs.size, at < before.pairs.size

  pair = before.pairs[at]
  Pair {
    ..pair,
    front: if @reaches(before, at, :front) { color } else { pair.front },
    back: if @reaches(before, at, :back) { color } else { pair.back },
    scenes: List.filled_by(pair.scenes.size, scene => if @reaches_scene(before, at, scene) {
      color
    } else {
      pair.scenes[scene]
    }),
  }
}
