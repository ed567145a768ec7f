// jobkit COMPUTATION CLUSTER... [--out FOLDER]
//
// Reads the descriptions, plans the computation on each cluster, prints the estimates, and saves
// the kits.
import cli
import io
import json { Json }
import system
import ./clusters { Cluster }
import ./computations { Computation }
import ./directives
import ./estimates { Outcome }
import ./kits
import ./plans

type Files = List<cli.File> where it.size > 0

// Chooses the cheapest queue for a computation on each cluster, and estimates the charge.
data Options {
  computation: cli.File,  // the researcher's description, in JSON
  clusters: Files,        // the staff's description of each cluster, in JSON
  out: cli.File?,         // write the job scripts and core maps to this new folder
}

Options is cli.Cli {
  computation as "COMPUTATION", clusters as "CLUSTER", out as "-o --out FOLDER"
}

// The ways that a run can fail.
type Failure = nothing_fits | bad_input(Text) | write_failed(Text)

fn read_description<T: Json + Owned>(file: cli.File) -> T {
  contents = io.read(file.path()) catch e { fail Failure.bad_input(e.unquoted()) }
  json.decode_strict<T>(contents) catch e { fail Failure.bad_input("{file.text()}: {e}") }
}

fn check_directives(file: cli.File, cluster: Cluster) {
  for queue in cluster.queues {
    for directive in queue.directives {
      why = directives.refusal(cluster.scheduler, directive) else continue
      fail Failure.bad_input("{file.text()}: queue {queue.name}'s directives {why}")
    }
  }
}

fn read_clusters(files: [cli.File]) -> List<Cluster> {
  var all = List<Cluster>()
  for file in files {
    cluster = read_description<Cluster>(file)
    check_directives(file, cluster)

    // A kit's folder is named after its cluster, and some disks ignore case.
    if all.any(earlier => earlier.name.equals_no_case_ascii(cluster.name)) {
      fail Failure.bad_input("{file.text()}: there's already a cluster named {cluster.name}")
    }

    all.push(cluster)
  }

  all
}

// An entry may be meant for another run's clusters, but one that's wrong only in case is a slip.
fn check_entries(file: cli.File, computation: Computation, given: [Cluster]) {
  var ignored = List<Text>()
  for name, _ in computation.clusters {
    entry = "{file.text()}: the clusters entry \"{name}\""
    cluster = given.first_where(each => each.name.equals_no_case_ascii(name)) else {
      ignored.push(entry)
      continue
    }

    if cluster.name != name {
      fail Failure.bad_input("{entry} differs only in case from the cluster {cluster.name}")
    }
  }

  for entry in ignored {
    Log.line("jobkit: {system.unquoted_line(entry)} matches no given cluster, so it's ignored")
  }
}

fn print(text: Str) {
  io.with_stdout(add => add(text)) catch e {
    fail Failure.write_failed("the output is incomplete: {e.text()}")
  }
}

fn save_kits(folder: cli.File, computation: Computation, outcomes: [Outcome]) {
  kits.save(folder.path(), computation, outcomes) catch e {
    fail Failure.write_failed("can't write {folder.text()}: {e}")
  }
}

fn run(options: Options) {
  computation = read_description<Computation>(options.computation)
  given = read_clusters(options.clusters)
  check_entries(options.computation, computation, given)

  outcomes = given.map(cluster => Outcome { cluster, plan: plans.cheapest(computation, cluster) })
  print(estimates.report(computation, outcomes))
  if outcomes.all(outcome => outcome.plan is none) { fail Failure.nothing_fits }
  if options.out is some(folder) { save_kits(folder, computation, outcomes) }
}

// Prints the message on standard error, with any control characters escaped, and returns the code.
fn report_error(exit_code: u8, message: Str) -> u8 {
  io.report(exit_code, "jobkit: {system.unquoted_line(message)}")
}

fn main() -> u8 {
  options = cli.read<Options>("jobkit") catch e { return cli.report(e) }
  run(options) catch failure {
    return match failure {
      :nothing_fits => report_error(1, "no queue on any cluster fits the computation")
      :bad_input(message) => report_error(2, message)
      :write_failed(message) => report_error(3, message)
    }
  }

  0
}
