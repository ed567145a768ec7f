import ./samples { ocean_json }

// Returns why the example is refused once `from` is replaced in it.
fn refusal(from: Str, to: Str) -> Text {
  _ = json.decode_strict<Computation>(ocean_json.replace(from, to)) catch e { return "{e}" }
  "accepted"
}

test "a computation is read with its needs" {
  computation = json.decode_strict<Computation>(ocean_json)
  expect computation.gib_per_process == 6
  expect computation.seconds() == 360_000
  expect computation.site("aurora").account == "geo-42"
  expect computation.site("boreas") == Site {}
}

test "a mistake in a computation is refused" {
  expect refusal(`"processes": 50`, `"processes": 0`) == `"processes": must be 1 to 1000000000`
  expect refusal(`"hours": 100`, `"hours": 0`) == `"hours": must be 0.01 to 1000000`
  expect refusal(`"./ocean"`, `""`) == "the command names no program"
  expect refusal(`"./ocean"`, `"a\u0000"`) == `"command[0]": can't hold a NUL`
  expect refusal(`"steps": 10000`, `"steps": 249`) == "checkpoint_every is above steps"
  expect refusal(`"steps": 10000,`, "") == "the command's placeholders need steps"
  expect refusal(`{restart_step}`, `{restore_step}`).starts_with(`"command[1]": the placeholders`)
  expect refusal(`{last_step}`, `10000`).starts_with("with checkpoints, the command needs")
}

test "so is a placeholder with a format, a sum or a dollar sign" {
  near_miss = each(`{restart_step:06d}`, `{first_step-1}`, `${restart_step}`)
  expect refusal(`{restart_step}`, near_miss).starts_with(`"command[1]": the placeholders`)
}

test "steps_done has to leave a step to run, and needs checkpoints" {
  expect refusal(`"hours"`, "\"steps_done\": {each(0, 1, 250, 9999)}, \"hours\"") == "accepted"
  expect refusal(`"hours"`, `"steps_done": -1, "hours"`) == `"steps_done": must be at least 0`
  expect refusal(`"hours"`, `"steps_done": 2.5, "hours"`).starts_with(`"steps_done": `)

  none_left = "steps_done has to be below steps, or no step is left to run"
  expect refusal(`"hours"`, "\"steps_done\": {each(10_000, 10_250)}, \"hours\"") == none_left
  expect refusal(`"steps": 10000`, `"steps_done": 250`) == none_left

  expect refusal(`"checkpoint_every": 250`, `"steps_done": 0`) == "accepted"
  expect refusal(`"checkpoint_every": 250`, `"steps_done": 1`)
    == "steps_done needs checkpoint_every"
}

// The words that a job would be given, once its placeholders are filled in.
fn filled_in(command: [Word], first: Int, last: Int) -> List<Text> {
  command.map(word => {
    word
      .replace(`{first_step}`, "{first}")
      .replace(`{last_step}`, "{last}")
      .replace(`{step_count}`, "{last - first + 1}")
      .replace(`{restart_step}`, "{first - 1}")
  })
}

// Whether any two jobs that get the same words have to stop at the same step.
fn tells_jobs_where_to_stop(command: [Word]) -> Bool {
  var stops = Map<List<Text>, Int>()
  for first in 1..=4 {
    for last in first..=4 {
      if stops.get_or_insert(filled_in(command, first, last), last) != last { return false }
    }
  }

  true
}

test "with checkpoints, a command is accepted just if each job can tell where to stop" {
  words: List<Word> = [
    each("first_step", `{first_step}`),
    each("last_step", `--to={last_step}`),
    each("step_count", `-n{step_count}`),
    each("restart_step", `in-{restart_step}.nc`),
  ]
  command: List<Word> = if each(false, true) { words } else { [words.join(" ")] }
  undivided = json.encode(Computation { ..samples.ocean(), command, checkpoint_every: none })
  expect json.try_decode<Computation>(undivided) is not none

  divided = undivided.replace(`"steps":`, `"checkpoint_every":250,"steps":`)
  expect (json.try_decode<Computation>(divided) is not none) == tells_jobs_where_to_stop(command)
}
