import ./samples { example }

// Why the example plan is refused after this edit.
fn refusal(from: Str, to: Str) -> Text {
  _ = parse(example.replace(from, to)) catch e { return e.reason.unquoted() }
  "accepted"
}

test "orders keep the file's order, and get their recipes" {
  plan = parse(example)
  expect plan.orders.keys() == ["B1", "B2", "B3"]
  expect plan.orders["B1"].recipe.allergens == ["milk", "peanut"]
  expect plan.limits.stay(:aging) == 24h
}

test "an order that can't be made is refused" {
  expect refusal(`"B2"`, `"B1"`) == "order B1 is listed twice"
  expect refusal(`"recipe": "peanut"`, `"recipe": "mint"`)
    == "order B1: there's no recipe named mint"
  expect refusal(`"liters": 500`, `"liters": 600`) == "accepted"
  expect refusal(`"liters": 500`, `"liters": 601`) == "order B2: no pasteurizing vessel holds 601 L"
  expect refusal(`"stage": "freezing"`, `"stage": "aging"`)
    == "order B1: no freezing vessel holds 250 L"
  expect refusal("86400", "14400") == "order B1: the aging limit is too short for its recipe"
}

test "a slip in the file is refused, with the place where it is" {
  expect refusal(`"allergens": ["milk"],`, "").contains("allergens")
  expect refusal(`"retry_seconds"`, `"retry_secs"`).contains("retry_sec")
  expect refusal(`"liters": 250`, `"liters": 0`).contains("orders[0].liters")
  expect refusal(`"B1"`, each(`"B 1"`, `"B1\nP1 9 dump"`, `""`)).contains("orders[0].id")
  expect refusal(`"T2"`, `"T 2"`).contains("vessels")
  expect refusal(`"T2"`, `"T1"`) == `"vessels.*, line 5": appears twice`
}

test "each stage's limit has to be longer than the recipe needs there" {
  (stage, given, needed) =
    each(("pasteurizing", 5400, 1800), ("aging", 86400, 14400), ("freezing", 1800, 720))
  field = "\"{stage}_seconds\": "
  expect refusal("{field}{given}", "{field}{needed + 1}") == "accepted"
  expect refusal("{field}{given}", "{field}{needed}").contains("the {stage} limit is too short")
}

test "an order gets all of its recipe, as it was written" (recipe: Recipe, liters: Liters) {
  var file = json.decode<PlanFile>(example)
  file.recipes["peanut"] = recipe
  file.orders[0].liters = liters
  for _, edit vessel in file.vessels { vessel.liters = Int.max_value() }
  longest = Stage.all.map(stage => recipe.time_in(stage)).max() else panic("there are stages")
  seconds = Int.max_value()
  file.limits = Limits {
    ..file.limits,
    pasteurizing_seconds: seconds,
    aging_seconds: seconds,
    freezing_seconds: seconds,
  }

  // A Duration stops at about 36,000 years, so no limit allows a recipe that needs that long.
  if longest == Duration.from_seconds(seconds) {
    expect parse(json.encode(file)) fails BadPlan { .. }
  } else {
    expect parse(json.encode(file)).orders["B1"]
      == Order { id: "B1", liters, recipe_name: "peanut", recipe }
  }
}
