{
  "name": "boreas",
  "scheduler": "pbs",
  "charge_unit": "EUR",
  "setup": ["module load mpich"],
  "machines": {
    "compute": {
      "count": 120,
      "memory_groups": 2,
      "cores_per_group": 24,
      "gib_per_group": 92.5,
      "core_numbering": "interleaved"
    }
  },
  "queues": [
    { "name": "short", "machine": "compute", "time_limit_hours": 2, "price_per_core_hour": 0.008 },
    { "name": "normal", "machine": "compute", "time_limit_hours": 48, "price_per_core_hour": 0.012 },
    {
      "name": "wide",
      "machine": "compute",
      "time_limit_hours": 12,
      "price_per_core_hour": 0.009,
      "min_machines": 32
    }
  ]
}
