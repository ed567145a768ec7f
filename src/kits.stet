// Saves the kits: one folder for each cluster where the computation fits.
import file_trees { TreeWriter }
import sha256 { Sha256 }
import system
import ./computations { Computation }
import ./core_maps
import ./estimates { Outcome }
import ./scripts { Seal }

// The folder appears whole or not at all. It never replaces an earlier kit, since jobs that are
// still waiting will read theirs when they start.
pub fn save(folder: Path, computation: Computation, outcomes: [Outcome]) {
  options = system.TreeOptions {
    max_total_bytes: Size.largest(),
    max_entries: Size.largest(),
    mode: 0o666,
    allow_executable: true,
    allow_empty_target: true,
  }

  file_trees.save_tree_with(folder, options, tree => {
    for outcome in outcomes { add_kit(edit tree, computation, outcome) }
  })
}

fn add_kit(edit tree: TreeWriter, computation: Computation, outcome: Outcome) {
  plan = outcome.plan else return
  kit = outcome.cluster.name
  tree.add_folder(kit)
  tree.add_file("{kit}/estimate.txt", fill: add => add(estimates.estimate(computation, outcome)))
  var map_hash = Sha256.new()
  tree.add_file("{kit}/core-map.tsv", fill: add => {
    heading = core_maps.heading(plan.allocation)
    map_hash.add(heading)
    add(heading)
    for rank in 0..plan.allocation.processes() {
      row = core_maps.row(plan.allocation, rank)
      map_hash.add(row)
      add(row)
    }
  })

  seal = Seal(computation, outcome.cluster, plan, map_hash)
  add_script(edit tree, "{kit}/submit.sh", scripts.submit(computation, outcome.cluster, plan, seal))
  add_script(
    edit tree,
    "{kit}/process.sh",
    scripts.process(computation, outcome.cluster, plan, seal),
  )
  for number in 1..=plan.chain.jobs {
    script = scripts.job(computation, outcome.cluster, plan, seal, number)
    add_script(edit tree, "{kit}/job-{number}.sh", script)
  }
}

fn add_script(edit tree: TreeWriter, name: Str, script: Str) {
  tree.add_file(name, 0o777, add => add(script))
}
