{
  "id": "jan-7",
  "minimum_minutes": 10,
  "rewards": {
    "potion": {"per_hour": 10, "max": 50, "stack_limit": 20},
    "gem": {"per_hour": 1, "max": 3, "stack_limit": 99}
  }
}
