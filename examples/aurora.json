{
  "name": "aurora",
  "scheduler": "slurm",
  "charge_unit": "EUR",
  "setup": ["module load openmpi"],
  "machines": {
    "standard": { "count": 400, "memory_groups": 2, "cores_per_group": 32, "gib_per_group": 120 },
    "large-memory": { "count": 8, "memory_groups": 4, "cores_per_group": 16, "gib_per_group": 500 }
  },
  "queues": [
    {
      "name": "debug",
      "machine": "standard",
      "time_limit_hours": 0.5,
      "price_per_core_hour": 0.005,
      "max_machines": 2,
      "max_jobs": 1
    },
    { "name": "day", "machine": "standard", "time_limit_hours": 24, "price_per_core_hour": 0.01 },
    {
      "name": "week",
      "machine": "standard",
      "time_limit_hours": 168,
      "price_per_core_hour": 0.015,
      "max_machines": 16,
      "directives": ["--qos=long"]
    },
    { "name": "bigmem", "machine": "large-memory", "time_limit_hours": 48, "price_per_core_hour": 0.04 },
    {
      "name": "small",
      "machine": "standard",
      "time_limit_hours": 24,
      "price_per_core_hour": 0.012,
      "shared": true,
      "core_multiple": 4,
      "max_cores": 32
    }
  ]
}
