// The researcher's command: a list of words, in which placeholders stand for one job's steps.
import shlex

pub type Word = Text
  where not it.bytes.has(0), "can't hold a NUL",
    not has_misspelled_placeholder(it),
    "the placeholders are \{first_step}, \{last_step}, \{step_count} and \{restart_step}, with no $, format or sum"

// Each becomes a shell variable, such as jobkit_first_step.
type Placeholder = first_step | last_step | step_count | restart_step

fn Placeholder.written(self) -> Text { "\{{@name}}" }

fn has_misspelled_placeholder(word: Str) -> Bool {
  // A dollar sign would stay in front of the number, where a shell would take $20 for $2 and a 0.
  if Placeholder.all.any(each => word.contains("${each.written()}")) { return true }
  if lacks_brace(word) { return true }
  word.split('{').list()[1..].any(part => {
    (inside, rest) = part.cut('}')
    rest is not none and is_meant_for_us(inside) and Placeholder.from_name(inside) is none
  })
}

// If the braces add up, a name that's beside one may be the program's own key, as in
// `{last_step:{last_step}}`.
fn lacks_brace(word: Str) -> Bool {
  if word.count("\{") == word.count("}") { return false }
  text = word.lower_ascii()
  for at in 0..text.size {
    placeholder =
      Placeholder.all.first_where(each => text.bytes[at..].starts_with(each.name)) else continue
    if is_brace(text.get(at - 1)) != is_brace(text.get(at + placeholder.name.size)) { return true }
  }

  false
}

fn is_brace(byte: u8?) -> Bool { byte is some('{' | '}') }

// Other braces belong to the program, and so do those with quotation marks, as in JSON. But a plain
// name that mentions a step was surely meant for us, and so was one of ours with a format or a sum.
fn is_meant_for_us(inside_braces: Str) -> Bool {
  text = inside_braces.lower_ascii()
  if text.bytes.all(byte => byte.is_letter() or byte is '_' | '-' | ' ') {
    return text.contains("step")
  }

  not (text.has('"') or text.has('\'')) and Placeholder.all.any(each => text.contains(each.name))
}

fn Placeholder.is_in(self, command: [Word]) -> Bool {
  command.any(word => word.contains(@written()))
}

pub fn has_placeholder(command: [Word]) -> Bool { Placeholder.all.any(each => each.is_in(command)) }

// A count of steps only says where to stop if the command also says where to start.
pub fn says_where_to_stop(command: [Word]) -> Bool {
  says_where_to_start =
    Placeholder.first_step.is_in(command) or Placeholder.restart_step.is_in(command)
  Placeholder.last_step.is_in(command)
    or (Placeholder.step_count.is_in(command) and says_where_to_start)
}

// Returns the command as a line of shell, which expands nothing but the placeholders.
pub fn shell_line(command: [Word]) -> Text { command.map(word => shell_word(word)).join(" ") }

fn shell_word(word: Str) -> Text {
  if word.is_empty() { return "''" }
  var quoted = "", literal_start = 0
  for at in 0..word.size {
    placeholder = Placeholder.all.first_where(each => word.bytes[at..].starts_with(each.written()))
      else continue
    quoted.add(quote_part(word[literal_start..at]))
    quoted.add("\"$jobkit_{placeholder.name}\"")
    literal_start = at + placeholder.written().size
  }

  quoted + quote_part(word[literal_start..])
}

fn quote_part(part: Str) -> Text {
  if part.is_empty() { "" } else { shlex.quote(part) }
}
