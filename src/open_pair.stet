// The pair that's on the screen, and the repairs on offer for it.
import cores
import ./palette { Palette }
import ./preview { Preview }
import ./repair { Repair }
import ./replacement { Replacement }
import ./site { Scope, Side, Site }
import ./suggest

// It describes one palette, so it has to be made again after every decision.
pub type OpenPair {
  pub readonly pair: Size,
  pub readonly scope: Scope,
  pub selected: Size = 0,
  // It's frozen since the state is copied at each key, and a preview can have thousands of effects.
  by_scope: Frozen<Map<Scope, List<Preview>>>,
}
  claim every scope: Scope { @by_scope.has(scope) }

// Whether each offer was worked out on this palette, for this pair and the scope that it's under.
pub spec fn OpenPair.describes(self, current: Palette) -> Bool {
  @pair < current.pairs.size and every scope: Scope {
    @by_scope.get(scope) is some(offers) and every offer in offers {
      offer.is_of(current) and offer.repair.site.is_for(@pair, scope)
    }
  }
}

// It starts on the widest scope that has a safe repair of an unlocked color, or failing that any
// safe repair. That keeps the palette small.
pub fn OpenPair.new(current: Palette, pair: Size) -> OpenPair {
  require pair < current.pairs.size
  claim result.pair == pair and result.describes(current)
  claim every other: Scope {
    if has_safe_unlocked(result.offers(other)) {
      has_safe_unlocked(result.offers(result.scope)) and Int(result.scope) <= Int(other)
    }
  }

  claim every other: Scope {
    if result.offers(other).any(offer => offer.is_safe) {
      result.offers(result.scope).any(offer => offer.is_safe)
        and (Int(result.scope) <= Int(other) or has_safe_unlocked(result.offers(result.scope)))
    }
  }

  // If there's any repair at all, one is selected.
  claim every other: Scope {
    result.offers(other).is_empty() or result.chosen() is not none
  }

  by_scope = Map.of(Scope.all, scope => (scope, search(current, pair, scope)))
  scope = Scope.all.first_where(each => has_safe_unlocked(by_scope[each]))
    else Scope.all.first_where(each => by_scope[each].any(offer => offer.is_safe))
    else Scope.all.first_where(each => not by_scope[each].is_empty())
    else Scope.shared
  OpenPair { pair, scope, by_scope: Frozen.of(by_scope) }
}

// The search can take minutes, so a signal cuts it short. That leaves no offers, but the screen is
// closing, and the decision that brought this pair up is kept for the rescue.
fn search(current: Palette, pair: Size, scope: Scope) -> List<Preview> {
  require pair < current.pairs.size
  claim every offer in result {
    offer.is_of(current) and offer.repair.site.is_for(pair, scope)
  }

  cores.compute(() => suggest.suggestions(current, pair, scope)) else []
}

fn has_safe_unlocked(offers: [Preview]) -> Bool {
  offers.any(offer => offer.is_safe and not offer.leaves_lock)
}

pub fn OpenPair.offers(self, scope: Scope) -> [Preview] { @by_scope.value[scope] }

pub fn OpenPair.chosen(self) -> read Preview? { @offers(@scope).get(@selected) }

pub fn OpenPair.shift_scope(edit self, places: Int) {
  @scope = Scope.all[(Int(@scope) + places).floor_mod(Scope.all.size)]
  @selected = 0
}

pub fn OpenPair.site(self, side: Side) -> Site { Site { pair: @pair, side, scope: @scope } }

// Puts a color of the tester's own at the top of the offers, and selects it.
pub fn OpenPair.try_color(edit self, current: Palette, side: Side, replacement: Replacement) {
  claim if (old self).describes(current) { @describes(current) }

  offer = Preview.new(current, Repair.new(current, @site(side), replacement))
  scope = @scope
  @by_scope.edit_value(offers => offers[scope].insert(0, offer))
  @selected = 0
}
