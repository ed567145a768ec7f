// jobkit COMPUTATION CLUSTER... [--out FOLDER]
//
// Reads the descriptions, plans the computation on each cluster, prints the estimates, and saves
// the kits.
import cli
import io
import system
import ./computations { Computation }
import ./estimates { Outcome }
import ./inputs { Inputs }
import ./kits
import ./plans

type Files = List<cli.File> where it.size > 0

// Chooses the cheapest queue for a computation on each cluster, and estimates the charge.
data Options {
  computation: cli.File,  // the researcher's description, in JSON
  clusters: Files,        // the staff's description of each cluster, in JSON
  out: cli.File?,         // write the job scripts and core maps to this new folder
}

Options is cli.Cli {
  computation as "COMPUTATION", clusters as "CLUSTER", out as "-o --out FOLDER"
}

// The ways that a run can fail.
type Failure = nothing_fits | bad_input(Text) | write_failed(Text)

fn print(text: Str) {
  io.with_stdout(add => add(text)) catch e {
    fail Failure.write_failed("the output is incomplete: {e.text()}")
  }
}

fn save_kits(folder: cli.File, computation: Computation, outcomes: [Outcome]) {
  kits.save(folder.path(), computation, outcomes) catch e {
    fail Failure.write_failed("can't write {folder.text()}: {e}")
  }
}

fn run(options: Options) {
  Inputs { computation, clusters, warnings } = inputs.read_all(
    options.computation, options.clusters,
  ) catch e {
    fail Failure.bad_input(e.message)
  }

  for warning in warnings { Log.line("jobkit: {system.unquoted_line(warning)}") }

  outcomes =
    clusters.map(cluster => Outcome { cluster, plan: plans.cheapest(computation, cluster) })
  print(estimates.report(computation, outcomes))
  if outcomes.all(outcome => outcome.plan is none) { fail Failure.nothing_fits }
  if options.out is some(folder) { save_kits(folder, computation, outcomes) }
}

// Prints the message on standard error, with any control characters escaped, and returns the code.
fn report_error(exit_code: u8, message: Str) -> u8 {
  io.report(exit_code, "jobkit: {system.unquoted_line(message)}")
}

fn main() -> u8 {
  options = cli.read<Options>("jobkit") catch e { return cli.report(e) }
  run(options) catch failure {
    return match failure {
      :nothing_fits => report_error(1, "no queue on any cluster fits the computation")
      :bad_input(message) => report_error(2, message)
      :write_failed(message) => report_error(3, message)
    }
  }

  0
}
