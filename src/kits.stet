// Saves the kits: one folder for each cluster where the computation fits.
import file_trees { TreeWriter }
import sha256 { Sha256 }
import system
import ./allocations { Allocation }
import ./computations { Computation }
import ./core_maps
import ./estimates { Outcome }
import ./scripts { Seal }

// The folder appears whole or not at all. It never replaces an earlier kit, since jobs that are
// still waiting will read theirs when they start.
pub fn save(folder: Path, computation: Computation, outcomes: [Outcome]) {
  options = system.TreeOptions {
    max_total_bytes: Size.largest(),
    max_entries: Size.largest(),
    mode: 0o666,
    allow_executable: true,
    allow_empty_target: true,
  }

  file_trees.save_tree_with(folder, options, tree => {
    for outcome in outcomes { add_kit(edit tree, computation, outcome) }
  })
}

fn add_kit(edit tree: TreeWriter, computation: Computation, outcome: Outcome) {
  plan = outcome.plan else return
  cluster = outcome.cluster
  kit = cluster.name
  tree.add_folder(kit)
  tree.add_file("{kit}/estimate.txt", fill: add => add(estimates.estimate(computation, outcome)))
  map_hash = add_core_map(edit tree, "{kit}/core-map.tsv", plan.allocation)

  seal = Seal(computation, cluster, plan, map_hash)
  add_script(edit tree, "{kit}/submit.sh", scripts.submit(computation, cluster, plan, seal))
  add_script(edit tree, "{kit}/process.sh", scripts.process(computation, cluster, plan, seal))
  for number in 1..=plan.chain.jobs {
    script = scripts.job(computation, cluster, plan, seal, number)
    add_script(edit tree, "{kit}/job-{number}.sh", script)
  }
}

// Returns the hash of what was written. A map can have millions of rows, so it's never held whole.
fn add_core_map(edit tree: TreeWriter, name: Str, allocation: Allocation) -> Sha256 {
  var hash = Sha256.new()
  tree.add_file(name, fill: add => core_maps.each_line(allocation, line => {
    hash.add(line)
    add(line)
  }))

  hash
}

fn add_script(edit tree: TreeWriter, name: Str, script: Str) {
  tree.add_file(name, 0o777, add => add(script))
}
