// The names of the pairs, screens and scenes that a preview affects, for the screen and the record.
import ./effect { Effect, Influence }
import ./palette { Palette }
import ./preview { Preview }

// The titles of the pairs whose effects match, the open pair first.
pub fn titles(offer: Preview, before: Palette, matches: fn(Effect) -> Bool) -> List<Text> {
  ([offer.own] + offer.others).filter(matches).map(effect => before.pairs[effect.pair].title())
}

// The screens of the other pairs that the repair helps, or of all that it harms, its own pair's
// first.
pub fn screens(offer: Preview, before: Palette, influence: Influence) -> List<Text> {
  var effects = offer.others.filter(effect => effect.outcome.influence == influence)
  if influence is :harms and offer.harms_own() { effects.insert(0, offer.own) }
  Set.of(effects.map(effect => before.pairs[effect.pair].screen)).keys()
}

// A scene that a name replaces, the named color, and the titles of the pairs that had that scene.
pub data SceneChange { from: Text, to: Text, titles: List<Text> }

pub fn scene_change(offer: Preview, before: Palette) -> SceneChange? {
  :named(color) = offer.repair.replacement else return none
  if offer.with_new_scene.is_empty() { return none }
  SceneChange {
    from: before.colors[offer.repair.site.color(before)].name,
    to: before.colors[color].name,
    titles: offer.with_new_scene.map(pair => before.pairs[pair].title()),
  }
}
