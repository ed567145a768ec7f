import ./clusters { Cluster, Queue }
import ./computations { Computation }
import ./plans
import ./samples { boreas, ocean }
import ./schedulers

fn slurm(directive: Str) -> Text? { first_override(:slurm, directive) }
fn pbs(directive: Str) -> Text? { first_override(:pbs, directive) }

test "Slurm's options are found however they're written" {
  expect slurm(each("--mem=999G", "--mem 999G", `"--mem=1"`, `--m\em=1`, "--qos=a\t--mem=1"))
    == "--mem"
  expect slurm(each("-t 1", "-t1", "-Ht1", "-C fast -t 1")) == "-t"
  expect slurm("--part=debug") == "--part"
  expect slurm("HetJob") == "HetJob"
}

test "so are those that undo a Slurm plan by another name" {
  expect slurm(
    each(
      "--mem-per-cpu=9G",
      "--time-min=1",
      "--ntasks-per-node=64",
      "--cpus-per-task=2",
      "-c2",
      "--tres-per-t=cpu=2",
      "--exclusive=user",
      "--oversubscribe",
      "-s",
      "--core-spec=2",
      "--nodelist=a,b",
      "-N 9",
      "-n 9",
      "-p debug",
      "--account=staff",
      "--requeue",
      "--array=1-2",
      "-a 1-2",
      "--export=NONE",
      "-d singleton",
      "--wrap=true",
    )
  ) is not none
}

test "PBS's options are found however they're written" {
  expect pbs(
    each(
      "-l walltime=1:00",
      "-lwalltime=60",
      "-l scratch=1gb,WallTime=60",
      "-l 'a=1, walltime = 60'",
      "-Vlwalltime=60",
      "-m abe -l walltime=60",
    )
  ) == "walltime"
  expect pbs(each("-r y", "-ry", "-hry")) == "-r"
}

test "so are those that undo a PBS plan by another name" {
  expect pbs(
    each(
      "-l mem=999gb",
      "-l pmem=1gb",
      "-l nodes=2:ppn=8",
      "-l min_walltime=60",
      "-l cput=60",
      "-l place=pack",
      "-J 1-2",
      "-v A=1",
      "-W depend=afterany:1",
      "-I",
      "-z",
    )
  ) is not none
}

test "options that leave the plan alone are passed on" {
  expect slurm(
    each(
      "",
      "--qos=long",
      "-q long",
      "-Cfast",
      "--constraint=time",
      "--gres=gpu:4",
      "--exclude=node1",
      "--mail-type=END --mail-user=a@b",
      "--mem-bind=local",
      "--tres-bind=gres/gpu:closest",
      "--hint=nomultithread",
      "--no-requeue",
      "--wait-all-nodes=1",
      "--clusters=east",
      "--nice -5",
      "-H",
      "--site-option",
      "-é",
    )
  ) is none
  expect pbs(
    each(
      "",
      "-l filesystems=home:scratch",
      "-l memory_kind=fast",
      "-l kind=mem",
      "-m abe",
      "-V",
      "-W group_list=geo",
      "-P project",
      "-k doe",
      "-é",
    )
  ) is none
}

// This fails if a job comes to ask for something new that a queue could still override.
test "all that a job asks for is protected, but for its name and its log" {
  scheduler = each(Scheduler.all)
  queue = Queue { ..boreas().queues[1], shared: each(false, true) }
  computation = Computation { ..ocean(), processes: 2 }
  plan = plans.cheapest(computation, Cluster { ..boreas(), queues: [queue] }) else panic("it fits")
  lines = schedulers.request(scheduler, plan, plan.chain.job(1), "job", "account")
  open = lines.lines().filter(line => first_override(scheduler, line) is none).join(", ")
  expect open == match scheduler {
    :slurm => "#SBATCH --job-name=job, #SBATCH --no-requeue, #SBATCH --output=job.%j.log"
    :pbs => "#PBS -N job, #PBS -j oe"
  }
}

test "nothing that comes before an option can hide it" (before: Text) {
  expect slurm("{before} --time=1") is not none
  expect pbs("{before} -l walltime=1") is not none
}
