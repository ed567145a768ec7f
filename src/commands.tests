test "placeholders become variables, and nothing else is expanded" {
  expect shell_line(["./run", `{first_step}`, `--to={last_step}`])
    == `./run "$jobkit_first_step" '--to='"$jobkit_last_step"`
  expect shell_line([`in {restart_step}.dat`, `{step_count}{step_count}`])
    == `'in '"$jobkit_restart_step".dat "$jobkit_step_count""$jobkit_step_count"`
  expect shell_line(["$HOME", "", "*", `{print}`, `{{last_step}}`])
    == `'$HOME' '' '*' '{print}' '{'"$jobkit_last_step"'}'`
}

test "a word without placeholders reads back as it was" (word: Word) {
  if has_placeholder([word]) { return }
  expect shlex.split(shell_line([word])) == [word]
}

expect has_misspelled_placeholder(each(`{frist_step}`, `a{steps}b`, `{Last_Step}`, `{ last step }`))
expect not has_misspelled_placeholder(each("", `{`, "step}", `{step`, `{print}`, `{"step": 1}`))
expect says_where_to_stop(["run", each(`{first_step}+{step_count}`, `{last_step}`)])
expect not says_where_to_stop(["run", `-n{step_count}`])
expect not says_where_to_stop(["run", `{first_step}`, `{restart_step}`, "last_step"])

// Quotation marks would make it the program's own JSON.
fn without_braces_or_quotes(text: Str) -> Text {
  text.replace("\{", "").replace("}", "").replace(`"`, "").replace("'", "").replace("\0", "")
}

test "a placeholder's name in braces is filled in, or else refused" (before: Text, after: Text) {
  name = each(Placeholder.all).name
  inside = without_braces_or_quotes(before) + name + without_braces_or_quotes(after)
  sigil = each("", "$")
  expect (Word.of("--at={sigil}\{{inside}}.nc") is not none) == (inside == name and sigil == "")
}

test "a program's own braces are left alone" {
  expect not has_misspelled_placeholder(
    each(
      `{"restart_step": 0}`,
      `{'restart_step': 0}`,
      `{last_step: {last_step}}`,
      `out-{step:06d}.nc`,
      `${HOME}/{last_step}`,
    )
  )
}

table Side | text: Str {
  bare     | ""
  opening  | "\{"
  closing  | "}"
}

data Piece { left: Side, name: Placeholder?, is_in_capitals: Bool, right: Side }

fn Piece.written(self) -> Text {
  name = @name?.name else "x"
  "{@left.text}{if @is_in_capitals { name.upper_ascii() } else { name }}{@right.text}"
}

// The quotation marks keep one piece's brace from making a near miss with another's.
test "a word is refused if its braces don't add up, and a name has one on just one side" (
  pieces: List<Piece>,
) {
  word = pieces.map(piece => piece.written()).join(`"`)
  named = pieces.filter(piece => piece.name is not none)
  lacks_brace = word.count("\{") != word.count("}")
    and named.any(piece => (piece.left == :bare) != (piece.right == :bare))
  has_capitals =
    named.any(piece => piece.is_in_capitals and (piece.left, piece.right) == (:opening, :closing))
  expect (Word.of(word) is none) == (lacks_brace or has_capitals)
}

test "losing either of a placeholder's braces is noticed" (before: Text, after: Text) {
  name = each(Placeholder.all).name
  damaged = each("\{{name}", "{name}}")
  word = without_braces_or_quotes(before) + damaged + without_braces_or_quotes(after)
  expect Word.of(each("", `{last_step},`, `--first_step={}.`) + word) is none
}
