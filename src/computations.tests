import ./samples { ocean_json }

// Returns why the example is refused once `from` is replaced in it.
fn refusal(from: Str, to: Str) -> Text {
  _ = json.decode_strict<Computation>(ocean_json.replace(from, to)) catch e { return "{e}" }
  "accepted"
}

test "a computation is read with its needs" {
  computation = json.decode_strict<Computation>(ocean_json)
  expect computation.gib_per_process == 6
  expect computation.seconds() == 360_000
  expect computation.site("aurora").account == "geo-42"
  expect computation.site("boreas") == Site {}
}

test "a mistake in a computation is refused" {
  expect refusal(`"processes": 50`, `"processes": 0`) == `"processes": must be 1 to 1000000000`
  expect refusal(`"hours": 100`, `"hours": 0`) == `"hours": must be 0.01 to 1000000`
  expect refusal(`"./ocean"`, `""`) == "the command names no program"
  expect refusal(`"./ocean"`, `"a\u0000"`) == `"command[0]": can't hold a NUL`
  expect refusal(`"steps": 10000`, `"steps": 249`) == "checkpoint_every is above steps"
  expect refusal(`"steps": 10000,`, "") == "the command's placeholders need steps"
  expect refusal(`{restart_step}`, `{restore_step}`).starts_with(`"command[1]": the placeholders`)
  expect refusal(`{last_step}`, `10000`).starts_with("with checkpoints, the command needs")
}

test "so is a placeholder with a format, a sum or a dollar sign" {
  near_miss = each(`{restart_step:06d}`, `{first_step-1}`, `${restart_step}`)
  expect refusal(`{restart_step}`, near_miss).starts_with(`"command[1]": the placeholders`)
}
