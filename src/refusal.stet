// Why a repair is refused at a site, and the words for it. The only other reason is a Flaw: that
// some pair's colors couldn't be blended afterward.
import ./palette { Palette }
import ./replacement { Replacement }
import ./site { Site }

pub table Refusal | message: Str {
  locked          | "That color is locked."
  last_use        | "That would leave the color with no use, so it can't be split here."
  name_taken      | "Another color has that name."
  same_color      | "That side has that color already."
}

// Why every repair is refused at a site, whatever the tester might type.
pub type DeadEnd = locked | locked_last_use | no_other_color

// `name` is that of the color which would be replaced.
pub fn DeadEnd.message(self, name: Str) -> Text {
  match self {
    :locked => "{name} is locked."
    :locked_last_use => "{name} is locked, and this is its last use."
    :no_other_color =>
      "This is the last use of {name}, so it can't be split, and no other color can take its place."
  }
}

// Why this very repair is refused. `split_name` is for the color that a split would add.
pub fn of_repair(
  current: Palette,
  site: Site,
  replacement: Replacement,
  split_name: Str,
) -> Refusal? {
  require site.pair < current.pairs.size

  match replacement {
    :named(color) if color == site.color(current) => :same_color
    :named(_) => of_any_name(current, site)
    :digits(_) if of_any_digits(current, site) is some(reason) => reason
    :digits(_) if site.scope is not :shared and current.has_color(split_name) => :name_taken
    :digits(_) => none
  }
}

// Why no digits can be given here. A split that took every use of a color would be a change of that
// color by another name, and so a way around its lock.
pub fn of_any_digits(current: Palette, site: Site) -> Refusal? {
  require site.pair < current.pairs.size
  claim (result == :locked)
    == (site.scope is :shared and current.colors[site.color(current)].is_locked)
  claim (result == :last_use) == (site.scope is not :shared and site.takes_every_use(current))
  claim result != :name_taken and result != :same_color

  match site.scope {
    :shared => if site.is_locked(current) { :locked } else { none }
    :screen | :pair => if site.leaves_a_use(current) { none } else { :last_use }
  }
}

// Why no color can be named here. Unlike digits, a name may take an unlocked color's last use.
pub fn of_any_name(current: Palette, site: Site) -> Refusal? {
  require site.pair < current.pairs.size
  claim (result is not none)
    == (current.colors[site.color(current)].is_locked
      and (site.scope is :shared or site.takes_every_use(current)))

  if site.is_locked(current) { of_any_digits(current, site) } else { none }
}

pub fn dead_end(current: Palette, site: Site) -> DeadEnd? {
  reason = try of_any_digits(current, site)
  if reason is :locked { return :locked }
  if of_any_name(current, site) is not none { return :locked_last_use }
  if can_blend_another_color(current, site) { none } else { :no_other_color }
}

// If the most opaque of the other colors can't be blended here, none can.
fn can_blend_another_color(current: Palette, site: Site) -> Bool {
  others = palette.positions(current.colors.size).filter(color => color != site.color(current))
  best = others.max_by(color => current.colors[color].value.opacity) else return false
  site.pairs_moved_to(current, best).all(pair => pair.can_blend(current.colors))
}
