# Notes

## Open questions
- **Is "the cheapest queue" one for each cluster, or one in all?** The spec asks for scripts for
  several clusters, so each cluster gets a kit for its own cheapest queue.
- **May a job share a machine with other people's?** A core map can only name cores on a machine
  that the job has to itself. So jobs take whole machines, and are charged for all of their cores.
- **May a process straddle memory groups to save a machine?** We say no, since it would run slower
  than the hours that were stated. It spans several groups only if it's too large for one.
- **Do the hours depend on the machine?** The spec gives one figure, so it's used for all of them,
  and every step is taken to last equally long.

## Rules that must always hold
1. No core is given to two threads, and every thread gets a core that exists.
2. No machine is asked for more memory than it has, and every process gets the memory it needs.
3. The cheapest queue that fits is chosen, and a queue that fits is never turned down.
4. Chained jobs break only at checkpoints, and together cover every step once, in order.
5. Every job asks for enough time for its steps, and for no more time or machines than its queue
   allows.
6. A kit is written whole or not at all, and never over files that are already there.
