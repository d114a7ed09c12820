// Follows corrected allergens from mix to mix, through the vessels that they've shared.
import ./orders { Name, Order }

// An allergen, and the corrected recipe that it came from.
pub data Trace { allergen: Name, recipe: Name }

// `allergens` are those that it started with.
pub data Mix { recipe: Name, allergens: List<Name> }

pub fn Mix.of_order(order: Order) -> Mix {
  Mix { recipe: order.recipe_name, allergens: order.recipe.allergens }
}

// One mix's stay in one vessel. Visits are known by their positions in the trail.
pub data Visit {
  mix: Mix,
  // The mix's own visit before this one. An older record may leave several that it could have been.
  came_from: List<Size>,
  // The vessel's visit before this one, unless it was cleaned in between.
  follows: Size?,
  // What the mix carried in, and what it picked up here.
  traces: Set<Trace>,
}

// Every visit, in the order that they began.
pub type Trail {
  pub readonly visits: List<Visit> = [],
  // Each vessel's latest visit, unless it has been cleaned since.
  pub readonly latest: Map<Name, Size> = Map(),
}

pub fn Trail.new() -> Trail { Trail {} }

// Begins a visit, and returns its position.
pub fn Trail.enter(edit self, vessel: Name, take mix: Mix, take came_from: List<Size>) -> Size {
  follows = copy @latest.get(vessel)
  var traces = @traces_at(follows)
  for earlier in came_from { traces.add_all(@visits[earlier].traces) }

  position = @visits.size
  @visits.push(Visit { mix, came_from, follows, traces })
  @latest[vessel] = position
  position
}

pub fn Trail.clean(edit self, vessel: Name) { @latest.swap_remove(vessel) }

// Every mix so far of the trace's recipe has carried its allergen, if it started without it. One
// pass is enough, since a visit only draws on earlier ones.
pub fn Trail.correct(edit self, found: Trace) {
  for at in 0..@visits.size {
    visit = @visits[at]
    if visit.mix.is_corrected_by(found)
        or (visit.follows is some(earlier) and @visits[earlier].traces.has(found))
        or visit.came_from.any(own => @visits[own].traces.has(found)) {
      @visits[at].traces.add(found)
    }
  }
}

pub fn Mix.is_corrected_by(self, found: Trace) -> Bool {
  @recipe == found.recipe and not @allergens.has(found.allergen)
}

pub fn Trail.traces_at(self, visit: Size?) -> Set<Trace> {
  if visit is some(at) { @visits[at].traces } else { Set() }
}
