#!/bin/sh
# Writes a kit for a million processes and 10,000 jobs. It starts in an empty folder.
set -eu

cat > cluster.json <<'END'
{
  "name": "huge", "scheduler": "slurm", "charge_unit": "SU",
  "machines": {
    "node": { "count": 20000, "memory_groups": 8, "cores_per_group": 16, "gib_per_group": 64 }
  },
  "queues": [{ "name": "hour", "machine": "node", "time_limit_hours": 1, "price_per_core_hour": 1 }]
}
END
cat > computation.json <<'END'
{
  "name": "long", "command": ["./long", "{last_step}"],
  "processes": 1000000, "threads_per_process": 2, "gib_per_process": 1,
  "hours": 10000, "steps": 1000000000000, "checkpoint_every": 1000
}
END

"$PROGRAM" computation.json cluster.json --out kits > estimate
[ "$(head -n 1 estimate)" = "huge: queue hour, for up to 20000000000.00 SU" ]
[ "$(tail -n +2 kits/huge/core-map.tsv | cut -f 2,4 | sort -u | wc -l)" -eq 1000000 ]
grep -q 'steps 999900000001 to 1000000000000\.' kits/huge/job-10000.sh
[ ! -e kits/huge/job-10001.sh ]

# The rest of a run that's twice as long, from one step past a checkpoint.
sed 's/"hours": 10000, "steps": 1000000000000/"hours": 20000, "steps": 2000000000000, "steps_done": 1000000000001/' \
  computation.json > rest.json

"$PROGRAM" rest.json cluster.json --out rest > estimate
[ "$(head -n 1 estimate)" = "huge: queue hour, for up to 20000000000.00 SU" ]
grep -q 'steps 1000000000002 to 1000100000000\.' rest/huge/job-1.sh
grep -q 'steps 1999900000001 to 2000000000000\.' rest/huge/job-10000.sh
[ ! -e rest/huge/job-10001.sh ]

# The first chain, in part of one enormous machine.
sed -e 's/"memory_groups": 8, "cores_per_group": 16/"memory_groups": 65535, "cores_per_group": 65535/' \
  -e 's/"price_per_core_hour": 1/&, "shared": true/' cluster.json > shared.json
sed 's/"gib_per_process": 1,/"gib_per_process": 0.001,/' computation.json > light.json

"$PROGRAM" light.json shared.json --out parts > estimate
[ "$(head -n 1 estimate)" = "huge: queue hour, for up to 20000000000.00 SU" ]
[ "$(tail -n 1 parts/huge/core-map.tsv | tr '\t' ' ')" = "999999 0 - 1999998-1999999" ]
[ -e parts/huge/job-10000.sh ]
