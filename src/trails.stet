// Follows allergens from mix to mix, through the vessels that they've shared.
import ./orders { Name, Order }

// An allergen, and the recipe that it came from.
pub data Trace { allergen: Name, recipe: Name }

// `allergens` are those that it started with.
pub data Mix { recipe: Name, allergens: List<Name> }

pub fn Mix.of_order(order: Order) -> Mix {
  Mix { recipe: order.recipe_name, allergens: order.recipe.allergens }
}

// A trace is listed if its recipe's mix started with the allergen, and corrected if a later plan
// added it.
pub type Origin = listed | corrected

// The traces that a mix has in one vessel. Both origins pass from mix to mix alike, and either can
// hold a lot. They have to stay apart because the line is only told of the corrected ones. It keeps
// track of the listed ones itself, and tracing those mustn't change its cleans or its discards.
pub data Load {
  // A correction adds to these at any later time, so each visit has a set of its own.
  corrected: Set<Trace>,
  // These never change. Most visits add none, and share an earlier one's set.
  listed: Frozen<Set<Trace>>,
}

// One mix's stay in one vessel. Visits are known by their positions in the trail.
pub data Visit {
  mix: Mix,
  // The mix's own visit before this one. A record from before lots may leave several.
  came_from: List<Size>,
  // The vessel's visit before this one, unless it was cleaned in between.
  follows: Size?,
  // The mix's own traces, those that it carried in, and those that it picked up here.
  load: Load,
}

// Every visit, in the order that they began.
pub type Trail {
  pub readonly visits: List<Visit> = [],
  // Each vessel's latest visit, unless it has been cleaned since.
  pub readonly latest: Map<Name, Size> = Map(),
}
  claim every _, at in @latest { at < @visits.size }
  claim every at in 0..@visits.size { has_picked_up_all(@visits, at) }
  claim every visit in @visits { carries_its_own(visit) }

pub spec fn includes(load: Load, origin: Origin, trace: Trace) -> Bool {
  match origin {
    :listed => load.listed.has(trace)
    :corrected => load.corrected.has(trace)
  }
}

spec fn includes_all(load: Load, other: Load) -> Bool {
  (every trace in other.listed.value { load.listed.has(trace) })
    and every trace in other.corrected { load.corrected.has(trace) }
}

// A mix is a source of each allergen that it started with, so whatever follows it picks that up.
spec fn carries_its_own(visit: Visit) -> Bool {
  every trace: Trace {
    if started_with(visit.mix, trace) { includes(visit.load, :listed, trace) }
  }
}

spec fn started_with(mix: Mix, trace: Trace) -> Bool {
  mix.recipe == trace.recipe and mix.allergens.has(trace.allergen)
}

spec fn draws_on(visit: Visit, earlier: Size) -> Bool {
  visit.follows == earlier or visit.came_from.has(earlier)
}

// This holds of every visit, so a trace passes along a chain of any length.
spec fn has_picked_up_all(visits: [Visit], at: Int) -> Bool {
  every earlier: Size {
    if draws_on(visits[at], earlier) {
      earlier < at and includes_all(visits[at].load, visits[earlier].load)
    }
  }
}

spec fn is_exposed(visits: [Visit], visit: Visit, origin: Origin, trace: Trace) -> Bool {
  (visit.follows is some(earlier)
      and earlier < visits.size
      and includes(visits[earlier].load, origin, trace))
    or any own in visit.came_from {
      own < visits.size and includes(visits[own].load, origin, trace)
    }
}

// It gains the trace just if that's its own correction or it was exposed to it, and gains no other.
spec fn is_corrected(visits: [Visit], was: Visit, now: Visit, trace: Trace) -> Bool {
  is_own = was.mix.recipe == trace.recipe and not was.mix.allergens.has(trace.allergen)
  (now.mix, now.came_from, now.follows) == (was.mix, was.came_from, was.follows)
    and identical(now.load.listed, was.load.listed)
    and now.load.corrected.has(trace)
      == (was.load.corrected.has(trace) or is_own or is_exposed(visits, was, :corrected, trace))
    and every other: Trace {
      other == trace or now.load.corrected.has(other) == was.load.corrected.has(other)
    }
}

pub fn Trail.new() -> Trail { Trail {} }

// Begins a visit, and returns its position.
pub fn Trail.enter(edit self, vessel: Name, take mix: Mix, take came_from: List<Size>) -> Size {
  proved require every own in came_from { own < @visits.size }
  claim result == (old @visits).size and @visits.size == result + 1
  claim every at in 0..result { identical(@visits[at], (old @visits)[at]) }
  claim @visits[result].mix == old mix and @visits[result].came_from == old came_from
  claim @visits[result].follows == (old @latest).get(vessel) and @latest.get(vessel) == result
  claim every other: Name {
    other == vessel or @latest.get(other) == (old @latest).get(other)
  }

  claim every origin: Origin {
    every trace: Trace {
      includes(@visits[result].load, origin, trace)
        == ((origin is :listed and started_with(old mix, trace))
          or is_exposed(old @visits, @visits[result], origin, trace))
    }
  }

  follows = copy @latest.get(vessel)
  var load = Load { corrected: Set(), listed: Frozen.of(mix.traces()) }
  if follows is some(earlier) { load.pick_up(@visits[earlier].load) }
  for earlier in came_from { load.pick_up(@visits[earlier].load) }

  position = @visits.size
  @visits.push(Visit { mix, came_from, follows, load })
  @latest[vessel] = position
  position
}

fn Mix.traces(self) -> Set<Trace> {
  claim every trace: Trace { result.has(trace) == started_with(self, trace) }

  Set.of(@allergens.map(allergen => Trace { allergen, recipe: @recipe }))
}

fn Load.pick_up(edit self, other: Load) {
  claim every origin: Origin {
    every trace: Trace {
      includes(self, origin, trace)
        == (includes(old self, origin, trace) or includes(other, origin, trace))
    }
  }

  // Copying a set is quicker than adding each of its traces.
  if @corrected.is_empty() {
    @corrected = other.corrected
  } else {
    @corrected.add_all(other.corrected)
  }

  @listed = merge(other.listed, @listed)
}

// Those of its traces that are wanted, whatever their origin.
pub fn Load.filter(self, is_wanted: fn(Trace) -> Bool) -> Set<Trace> {
  @corrected.filter(is_wanted).union(@listed.filter(is_wanted))
}

// Their union, which is only a new set if neither has all of the other.
fn merge(a: Frozen<Set<Trace>>, b: Frozen<Set<Trace>>) -> Frozen<Set<Trace>> {
  claim every trace: Trace { result.has(trace) == (a.has(trace) or b.has(trace)) }

  if a.has_all(b.value) { return a }
  if b.has_all(a.value) { return b }
  Frozen.of(a.value.union(b.value))
}

pub fn Trail.clean(edit self, vessel: Name) {
  claim not @latest.has(vessel) and identical(@visits, old @visits)
  claim every other: Name {
    other == vessel or @latest.get(other) == (old @latest).get(other)
  }

  @latest.swap_remove(vessel)
}

// Every mix so far of the trace's recipe has carried its allergen, if it started without it. One
// pass is enough, since a visit only draws on earlier ones.
pub fn Trail.correct(edit self, trace: Trace) {
  claim @visits.size == (old @visits).size and identical(@latest, old @latest)
  claim every at in 0..@visits.size { is_corrected(@visits, (old @visits)[at], @visits[at], trace) }

  for at in 0..@visits.size {
    invariant every i in 0..at { is_corrected(@visits, (old @visits)[i], @visits[i], trace) }
    invariant every i in at..@visits.size { identical(@visits[i], (old @visits)[i]) }

    visit = @visits[at]
    if visit.mix.is_corrected_by(trace)
        or (visit.follows is some(earlier) and @visits[earlier].load.corrected.has(trace))
        or visit.came_from.any(own => @visits[own].load.corrected.has(trace)) {
      @visits[at].load.corrected.add(trace)
    }
  }
}

pub fn Mix.is_corrected_by(self, trace: Trace) -> Bool {
  @recipe == trace.recipe and not @allergens.has(trace.allergen)
}
