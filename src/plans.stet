// The user's plan for the day: the vessels, the recipes, the orders and the time limits.
import json { Json }
import ./orders { Liters, Name, Order, Recipe, Seconds, Stage }

pub data Equipment { stage: Stage, liters: Liters }

pub data Limits {
  pasteurizing_seconds: Seconds,
  aging_seconds: Seconds,
  freezing_seconds: Seconds,
  cleaning_seconds: Seconds,
  retry_seconds: Seconds,
}

// The longest that a batch may stay in a vessel of this stage.
pub fn Limits.stay(self, stage: Stage) -> Duration {
  Duration.from_seconds(match stage {
    :pasteurizing => @pasteurizing_seconds
    :aging => @aging_seconds
    :freezing => @freezing_seconds
  })
}

// `orders` is keyed by id, and keeps the order of the file.
pub data Plan {
  vessels: Map<Name, Equipment>,
  recipes: Map<Name, Recipe>,
  orders: Map<Name, Order>,
  limits: Limits,
}

data PlanFile is Json {
  vessels: Map<Name, Equipment>,
  recipes: Map<Name, Recipe>,
  orders: List<OrderEntry>,
  limits: Limits,
}

data OrderEntry { id: Name, recipe: Name, liters: Liters }

pub data BadPlan { reason: LogLine }

pub BadPlan is Shown {
  fn text(self) -> LogLine { @reason }
}

pub fn parse(source: [u8]) -> Plan {
  file = json.decode_strict<PlanFile>(source) catch e { fail BadPlan { reason: "{e}" } }
  var plan = Plan {
    vessels: file.vessels,
    recipes: file.recipes,
    orders: Map(),
    limits: file.limits,
  }

  for entry in file.orders {
    id = entry.id
    if plan.orders.has(id) { fail BadPlan { reason: "order {id} is listed twice" } }
    recipe = file.recipes.get(entry.recipe)
      else fail BadPlan { reason: "order {id}: there's no recipe named {entry.recipe}" }
    order = Order { id, liters: entry.liters, recipe_name: entry.recipe, recipe }
    plan.check_can_make(order)
    plan.orders[id] = order
  }

  plan
}

// Refuses an order that would wait forever, or that's bound to be discarded.
fn Plan.check_can_make(self, order: Order) {
  for stage in Stage.all {
    if not @vessels.any((_, vessel) => vessel.stage == stage and vessel.liters >= order.liters) {
      fail BadPlan { reason: "order {order.id}: no {stage.name} vessel holds {order.liters} L" }
    }

    if order.recipe.time_in(stage) >= @limits.stay(stage) {
      fail BadPlan {
        reason: "order {order.id}: the {stage.name} limit is too short for its recipe",
      }
    }
  }
}
