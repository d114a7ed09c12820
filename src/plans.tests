import ./samples { example }

// Why the example plan is refused after this edit.
fn refusal(from: Str, to: Str) -> Text {
  _ = parse(example.replace(from, to)) catch e { return e.reason.unquoted() }
  "accepted"
}

test "orders keep the file's order, and get their recipes" {
  plan = parse(example)
  expect plan.orders.keys() == ["B1", "B2", "B3"]
  expect plan.orders["B1"].recipe.allergens == ["milk", "peanut"]
  expect plan.limits.stay(:aging) == 24h
}

test "an order that can't be made is refused" {
  expect refusal(`"B2"`, `"B1"`) == "order B1 is listed twice"
  expect refusal(`"recipe": "peanut"`, `"recipe": "mint"`)
    == "order B1: there's no recipe named mint"
  expect refusal(`"liters": 500`, `"liters": 600`) == "accepted"
  expect refusal(`"liters": 500`, `"liters": 601`) == "order B2: no pasteurizing vessel holds 601 L"
  expect refusal(`"stage": "freezing"`, `"stage": "aging"`)
    == "order B1: no freezing vessel holds 250 L"
  expect refusal("86400", "14400") == "order B1: the aging limit is too short for its recipe"
}

test "a slip in the file is refused, with the place where it is" {
  expect refusal(`"allergens": ["milk"],`, "").contains("allergens")
  expect refusal(`"retry_seconds"`, `"retry_secs"`).contains("retry_sec")
  expect refusal(`"liters": 250`, `"liters": 0`).contains("orders[0].liters")
  expect refusal(`"B1"`, each(`"B 1"`, `"B1\nP1 9 dump"`, `""`)).contains("orders[0].id")
  expect refusal(`"T2"`, `"T 2"`).contains("vessels")
  expect refusal(`"T2"`, `"T1"`) == `"vessels.*, line 5": appears twice`
}
