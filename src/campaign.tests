import json

const terms = """
  \{"id": "jan-7", "minimum_minutes": 10,
   "rewards": \{"potion": \{"per_hour": 10, "max": 50, "stack_limit": 20}}}
  """

fn potions_for(lost: Minutes) -> Int? {
  gift = try parse(terms).gift_for(lost)
  gift["potion"].count
}

test potions_for {
  0           => none
  9           => none
  10          => 2
  60          => 10
  61          => 11
  300         => 50
  100_000_000 => 50
}

test "a player who lost no time isn't eligible, even with no minimum" {
  expect parse(terms.replace(`minutes": 10`, `minutes": 0`)).gift_for(0) is none
}

test "mistaken terms are refused" {
  (right, wrong) = each(
    ("minimum_minutes", "minimum_minuets"),
    ("jan-7", "../jan-7"),
    ("jan-7", ""),
    (`"stack_limit": 20`, `"stack_limit": 0`),
    (`"per_hour": 10`, `"per_hour": -10`),
    (`"max": 50, `, ""),
    (`"potion": {"per_hour": 10, "max": 50, "stack_limit": 20}`, ""),
    (`"potion": `, `"potion": {"per_hour": 1, "max": 1, "stack_limit": 1}, "potion": `),
  )
  expect parse(terms.replace(right, wrong)) fails json.Error { .. }
}
