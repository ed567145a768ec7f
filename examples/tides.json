{
  "name": "tides",
  "command": ["./tides", "harbor.nc"],
  "processes": 2,
  "threads_per_process": 4,
  "gib_per_process": 20,
  "hours": 10
}
