{
  "name": "ocean",
  "command": ["./ocean", "--restore=state-{restart_step}.nc", "--stop-after", "{last_step}"],
  "processes": 50,
  "threads_per_process": 4,
  "gib_per_process": 6,
  "hours": 100,
  "steps": 10000,
  "steps_done": 6500,
  "checkpoint_every": 250,
  "overhead_minutes": 10,
  "clusters": {
    "aurora": { "account": "geo-42", "setup": ["module load netcdf"] }
  }
}
