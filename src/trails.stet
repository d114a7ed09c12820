// Follows allergens from mix to mix, through the vessels that they've shared.
import ./orders { Name, Order }

// An allergen, and the recipe that it came from.
pub data Trace { allergen: Name, recipe: Name }

// `allergens` are those that it started with.
pub data Mix { recipe: Name, allergens: List<Name> }

pub fn Mix.of_order(order: Order) -> Mix {
  Mix { recipe: order.recipe_name, allergens: order.recipe.allergens }
}

// One mix's stay in one vessel. Visits are known by their positions in the trail.
pub data Visit {
  mix: Mix,
  // The mix's own visit before this one. A record from before lots may leave several.
  came_from: List<Size>,
  // The vessel's visit before this one, unless it was cleaned in between.
  follows: Size?,
  // What the mix carried in, and what it picked up here. These come from corrections.
  corrected: Set<Trace>,
  // These come from what a mix started with. Most visits add none, and share an earlier one's set.
  listed: Frozen<Set<Trace>>,
}

// Every visit, in the order that they began.
pub type Trail {
  pub readonly visits: List<Visit> = [],
  // Each vessel's latest visit, unless it has been cleaned since.
  pub readonly latest: Map<Name, Size> = Map(),
}
  claim every _, at in @latest { at < @visits.size }
  claim every at in 0..@visits.size { has_picked_up_all(@visits, at) }
  claim every visit in @visits { carries_its_own(visit) }

// A mix is a source of each allergen that it started with, so whatever follows it picks that up.
spec fn carries_its_own(visit: Visit) -> Bool {
  every trace: Trace {
    if started_with(visit.mix, trace) { visit.listed.has(trace) }
  }
}

spec fn started_with(mix: Mix, trace: Trace) -> Bool {
  mix.recipe == trace.recipe and mix.allergens.has(trace.allergen)
}

spec fn draws_on(visit: Visit, earlier: Size) -> Bool {
  visit.follows == earlier or visit.came_from.has(earlier)
}

// This holds of every visit, so a trace passes along a chain of any length.
spec fn has_picked_up_all(visits: [Visit], at: Int) -> Bool {
  every earlier: Size {
    if draws_on(visits[at], earlier) {
      earlier < at
        and (every trace in visits[earlier].corrected { visits[at].corrected.has(trace) })
        and every trace in visits[earlier].listed.value { visits[at].listed.has(trace) }
    }
  }
}

spec fn is_exposed_to_corrected(visits: [Visit], visit: Visit, trace: Trace) -> Bool {
  (visit.follows is some(earlier)
      and earlier < visits.size
      and visits[earlier].corrected.has(trace))
    or any own in visit.came_from { own < visits.size and visits[own].corrected.has(trace) }
}

spec fn is_exposed_to_listed(visits: [Visit], visit: Visit, trace: Trace) -> Bool {
  (visit.follows is some(earlier) and earlier < visits.size and visits[earlier].listed.has(trace))
    or any own in visit.came_from { own < visits.size and visits[own].listed.has(trace) }
}

// It gains the trace just if that's its own correction or it was exposed to it, and gains no other.
spec fn is_corrected(visits: [Visit], was: Visit, now: Visit, trace: Trace) -> Bool {
  is_own = was.mix.recipe == trace.recipe and not was.mix.allergens.has(trace.allergen)
  (now.mix, now.came_from, now.follows) == (was.mix, was.came_from, was.follows)
    and identical(now.listed, was.listed)
    and now.corrected.has(trace)
      == (was.corrected.has(trace) or is_own or is_exposed_to_corrected(visits, was, trace))
    and every other: Trace {
      other == trace or now.corrected.has(other) == was.corrected.has(other)
    }
}

pub fn Trail.new() -> Trail { Trail {} }

// Begins a visit, and returns its position.
pub fn Trail.enter(edit self, vessel: Name, take mix: Mix, take came_from: List<Size>) -> Size {
  proved require every own in came_from { own < @visits.size }
  claim result == (old @visits).size and @visits.size == result + 1
  claim every at in 0..result { identical(@visits[at], (old @visits)[at]) }
  claim @visits[result].mix == old mix and @visits[result].came_from == old came_from
  claim @visits[result].follows == (old @latest).get(vessel) and @latest.get(vessel) == result
  claim every other: Name {
    other == vessel or @latest.get(other) == (old @latest).get(other)
  }

  claim every trace: Trace {
    @visits[result].corrected.has(trace)
      == is_exposed_to_corrected(old @visits, @visits[result], trace)
  }

  claim every trace: Trace {
    @visits[result].listed.has(trace)
      == (started_with(old mix, trace) or is_exposed_to_listed(old @visits, @visits[result], trace))
  }

  follows = copy @latest.get(vessel)
  var corrected = @corrected_at(follows), listed = Frozen.of(mix.traces())
  if follows is some(earlier) { listed = merge(@visits[earlier].listed, listed) }
  for earlier in came_from {
    corrected.add_all(@visits[earlier].corrected)
    listed = merge(@visits[earlier].listed, listed)
  }

  position = @visits.size
  @visits.push(Visit { mix, came_from, follows, corrected, listed })
  @latest[vessel] = position
  position
}

fn Mix.traces(self) -> Set<Trace> {
  claim every trace: Trace { result.has(trace) == started_with(self, trace) }

  Set.of(@allergens.map(allergen => Trace { allergen, recipe: @recipe }))
}

// Their union, which is only a new set if neither has all of the other.
fn merge(a: Frozen<Set<Trace>>, b: Frozen<Set<Trace>>) -> Frozen<Set<Trace>> {
  claim every trace: Trace { result.has(trace) == (a.has(trace) or b.has(trace)) }

  if a.has_all(b.value) { return a }
  if b.has_all(a.value) { return b }
  Frozen.of(a.value.union(b.value))
}

pub fn Trail.clean(edit self, vessel: Name) {
  claim not @latest.has(vessel) and identical(@visits, old @visits)
  claim every other: Name {
    other == vessel or @latest.get(other) == (old @latest).get(other)
  }

  @latest.swap_remove(vessel)
}

// Every mix so far of the trace's recipe has carried its allergen, if it started without it. One
// pass is enough, since a visit only draws on earlier ones.
pub fn Trail.correct(edit self, trace: Trace) {
  claim @visits.size == (old @visits).size and identical(@latest, old @latest)
  claim every at in 0..@visits.size { is_corrected(@visits, (old @visits)[at], @visits[at], trace) }

  for at in 0..@visits.size {
    invariant every i in 0..at { is_corrected(@visits, (old @visits)[i], @visits[i], trace) }
    invariant every i in at..@visits.size { identical(@visits[i], (old @visits)[i]) }

    visit = @visits[at]
    if visit.mix.is_corrected_by(trace)
        or (visit.follows is some(earlier) and @visits[earlier].corrected.has(trace))
        or visit.came_from.any(own => @visits[own].corrected.has(trace)) {
      @visits[at].corrected.add(trace)
    }
  }
}

pub fn Mix.is_corrected_by(self, trace: Trace) -> Bool {
  @recipe == trace.recipe and not @allergens.has(trace.allergen)
}

pub fn Trail.corrected_at(self, visit: Size?) -> Set<Trace> {
  if visit is some(at) { @visits[at].corrected } else { Set() }
}
