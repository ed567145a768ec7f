// Reads the descriptions that the command line names. Their types check most rules as they're read,
// and the rest are checked here.
import cli
import io
import json { Json }
import ./clusters { Cluster }
import ./computations { Computation }
import ./directives

// The message names the file that's at fault.
pub data BadInput { message: Text }

fn mistake_in(file: cli.File, problem: Str) -> BadInput {
  BadInput { message: "{file.text()}: {problem}" }
}

pub data Inputs { computation: Computation, clusters: List<Cluster>, warnings: List<Text> }

pub fn read_all(computation_file: cli.File, cluster_files: [cli.File]) -> Inputs {
  computation = read_description<Computation>(computation_file)
  given = read_clusters(cluster_files)
  warnings = check_entries(computation_file, computation, given)
  Inputs { computation, clusters: given, warnings }
}

fn read_description<T: Json + Owned>(file: cli.File) -> T {
  contents = io.read(file.path()) catch e { fail BadInput { message: e.unquoted() } }
  json.decode_strict<T>(contents) catch e { fail mistake_in(file, "{e}") }
}

fn read_clusters(files: [cli.File]) -> List<Cluster> {
  var all = List<Cluster>()
  for file in files {
    cluster = read_description<Cluster>(file)
    check_directives(file, cluster)

    // A kit's folder is named after its cluster, and some disks ignore case.
    if all.any(earlier => earlier.name.equals_no_case_ascii(cluster.name)) {
      fail mistake_in(file, "there's already a cluster named {cluster.name}")
    }

    all.push(cluster)
  }

  all
}

fn check_directives(file: cli.File, cluster: Cluster) {
  for queue in cluster.queues {
    for directive in queue.directives {
      why = directives.refusal(cluster.scheduler, directive) else continue
      fail mistake_in(file, "queue {queue.name}'s directives {why}")
    }
  }
}

// Returns a warning for each entry that matches no cluster, as it may be meant for another run's.
// But one that's wrong only in case is a slip.
fn check_entries(file: cli.File, computation: Computation, given: [Cluster]) -> List<Text> {
  var warnings = List<Text>()
  for name, _ in computation.clusters {
    entry = "the clusters entry \"{name}\""
    cluster = given.first_where(each => each.name.equals_no_case_ascii(name)) else {
      warnings.push("{file.text()}: {entry} matches no given cluster, so it's ignored")
      continue
    }

    if cluster.name != name {
      fail mistake_in(file, "{entry} differs only in case from the cluster {cluster.name}")
    }
  }

  warnings
}
