test "placeholders become variables, and nothing else is expanded" {
  expect shell_line(["./run", `{first_step}`, `--to={last_step}`])
    == `./run "$jobkit_first_step" '--to='"$jobkit_last_step"`
  expect shell_line([`in {restart_step}.dat`, `{step_count}{step_count}`])
    == `'in '"$jobkit_restart_step".dat "$jobkit_step_count""$jobkit_step_count"`
  expect shell_line(["$HOME", "", "*", `{print}`, `{{last_step}}`])
    == `'$HOME' '' '*' '{print}' '{'"$jobkit_last_step"'}'`
}

test "a word without placeholders reads back as it was" (word: Word) {
  if has_placeholder([word]) { return }
  expect shlex.split(shell_line([word])) == [word]
}

expect has_misspelled_placeholder(each(`{frist_step}`, `a{steps}b`, `{Last_Step}`, `{ last step }`))
expect not has_misspelled_placeholder(each("", `{`, "step}", `{step`, `{print}`, `{"step": 1}`))
expect says_where_to_stop(["run", each(`{first_step}+{step_count}`, `{last_step}`)])
expect not says_where_to_stop(["run", `-n{step_count}`])
expect not says_where_to_stop(["run", `{first_step}`, `{restart_step}`, "last_step"])

// Quotation marks would make it the program's own JSON.
fn without_braces_or_quotes(text: Str) -> Text {
  text.replace("\{", "").replace("}", "").replace(`"`, "").replace("'", "").replace("\0", "")
}

test "a placeholder's name in braces is filled in, or else refused" (before: Text, after: Text) {
  name = each(Placeholder.all).name
  inside = without_braces_or_quotes(before) + name + without_braces_or_quotes(after)
  sigil = each("", "$")
  expect (Word.of("--at={sigil}\{{inside}}.nc") is not none) == (inside == name and sigil == "")
}

test "a program's own braces are left alone" {
  expect not has_misspelled_placeholder(
    each(
      `{"restart_step": 0}`,
      `{'restart_step': 0}`,
      `{last_step: {last_step}}`,
      `out-{step:06d}.nc`,
      `${HOME}/{last_step}`,
    )
  )
}
