test "placeholders become variables, and nothing else is expanded" {
  expect shell_line(["./run", `{first_step}`, `--to={last_step}`])
    == `./run "$jobkit_first_step" '--to='"$jobkit_last_step"`
  expect shell_line([`in {restart_step}.dat`, `{step_count}{step_count}`])
    == `'in '"$jobkit_restart_step".dat "$jobkit_step_count""$jobkit_step_count"`
  expect shell_line(["$HOME", "", "*", `{print}`, `{{last_step}}`])
    == `'$HOME' '' '*' '{print}' '{'"$jobkit_last_step"'}'`
}

test "a word without placeholders reads back as it was" (word: Word) {
  if has_placeholder([word]) { return }
  expect shlex.split(shell_line([word])) == [word]
}

expect has_misspelled_placeholder(each(`{frist_step}`, `a{steps}b`, `{Last_Step}`, `{ last step }`))
expect not has_misspelled_placeholder(each("", `{`, "step}", `{step`, `{print}`, `{"step": 1}`))
expect says_where_to_stop(["run", each(`-n{step_count}`, `{last_step}`)])
expect not says_where_to_stop(["run", `{first_step}`, `{restart_step}`, "last_step"])
