aurora: queue day, for up to 258.14 EUR
  Machines  4 of kind standard, each with 12 or 13 processes of 4 threads
  Cores     200 in use, of the 256 that are charged for
  Memory    79872 MiB of each machine's 245760
  Time      100h50m in 5 jobs
  Charge    25813.34 core-hours at 0.01 EUR
  Account   geo-42

  debug        no fit  needs 4 machines, and the limit is 2
  day      258.14 EUR  4 machines, 5 jobs
  week     384.64 EUR  4 machines, 1 job
  bigmem  1029.12 EUR  4 machines, 3 jobs

boreas: queue normal, for up to 289.44 EUR
  Machines  5 of kind compute, each with 10 processes of 4 threads
  Cores     200 in use, of the 240 that are charged for
  Memory    61440 MiB of each machine's 189440
  Time      100h30m in 3 jobs
  Charge    24120.00 core-hours at 0.012 EUR
  Account   your default

  short        no fit  needs 2h40m to reach a checkpoint, and the limit is 2h00m
  normal   289.44 EUR  5 machines, 3 jobs
  wide    1405.44 EUR  32 machines, 10 jobs

The cheapest cluster is aurora.
