// The reasons that a repair waits for the tester's y.
import ./palette { Palette }
import ./preview { Preview }
import ./repair { Repair }
import ./rules { breaks_no_pair, keeps_locked_uses, keeps_scenes, lowers_no_failure }

// A question gives its reasons in this order, and takes its title from the gravest.
pub table Concern | gravity: Int {
  leaves_lock     | 2
  harms_open_pair | 3
  breaks_a_pair   | 4
  replaces_scene  | 1
}

pub fn Concern.applies_to(self, offer: Preview) -> Bool {
  match self {
    :leaves_lock => offer.leaves_lock
    :harms_open_pair => offer.harms_own()
    :breaks_a_pair => not offer.is_safe
    :replaces_scene => not offer.with_new_scene.is_empty()
  }
}

pub fn concerns_about(offer: Preview) -> List<Concern> {
  Concern.all.filter(concern => concern.applies_to(offer))
}

// Whether the palette is free of this harm afterward, whatever any preview said.
pub spec fn Concern.is_avoided(self, before: Palette, after: Palette, open_pair: Size?) -> Bool {
  match self {
    :leaves_lock => keeps_locked_uses(before, after)
    :harms_open_pair => if open_pair is some(pair) { lowers_no_failure(before, after, pair) }
    :breaks_a_pair => breaks_no_pair(before, after)
    :replaces_scene => keeps_scenes(before, after)
  }
}

// A repair does no harm that its preview didn't raise, even once a split has been given its name.
pub proof fn preview_raises_every_harm(offer: Preview, split_name: Str, before: Palette) {
  require offer.is_of(before)
  claim if Repair { ..offer.repair, split_name }.applied_to(before) returns after {
    every concern: Concern {
      concern.applies_to(offer) or concern.is_avoided(before, after, offer.repair.site.pair)
    }
  }

  claim if offer.repair.is_split() { not Concern.replaces_scene.applies_to(offer) }

  repair.value_decides_checks(offer.repair, Repair { ..offer.repair, split_name }, before)
  prove offer.repair.applied_to(before) returns previewed
    and offer.own.pair == offer.repair.site.pair
    and offer.own.is_true_of(before, previewed)
    and if not offer.harms_own() { lowers_no_failure(before, previewed, offer.own.pair) }
}
