// Reads a description. A line at the margin is a heading, and the indented lines below belong to
// it.
import scan { Scanner }
import /src/description { Case, Description, Group }
import /src/limits { Limit }
import ./amounts { name_chars }
import ./declarations
import ./rules
import ./samples

pub data Mistake { message: Text }

pub fn Mistake.at(line: Int, reason: Str) -> Mistake {
  Mistake { message: "line {line}: {reason}" }
}

type Heading = task | seed | input | limits | group | case | sample

type Parser {
  description: Description = Description {},
  headings: List<Heading> = [],
  last_sample: samples.Section = samples.Section { heading_line: 0 },
}
  claim @description.has_distinct_group_names()

pub fn parse(text: Str) -> Description {
  claim if succeeds { result.has_distinct_group_names() }

  var parser = Parser {}
  for at, line in text.trim_prefix("\u{feff}").lines() {
    parser.read_line(at + 1, line.cut('#').0) catch scan.ParseError(e) {
      fail Mistake.at(at + 1, e.message)
    }
  }

  parser.end_section()
  if parser.missing_part() is some(part) {
    fail Mistake { message: "the description has no {part}" }
  }

  parser.description
}

fn Parser.missing_part(self) -> Text? {
  if @description.task.is_empty() { return "task" }
  if @description.layout.parts.is_empty() { return "input" }
  if @description.groups.is_empty() { return "group" }
  none
}

fn Parser.read_line(edit self, number: Int, text: Str) {
  if text.is_blank() { return }

  var line = scan.new(text)
  if text[0].is_space() {
    @read_indented(number, edit line)
  } else {
    @read_heading(number, edit line)
  }

  if line.skip_to_token() is not none { fail line.error("unexpected `{line.rest.trim()}`") }
}

fn Parser.read_heading(edit self, number: Int, edit line: Scanner) {
  heading = Heading.from_name(line.eat_word(name_chars)) else {
    @last_sample.stray_line = number
    @end_section()
    fail line.error(
      "expected task, seed, input, limits, group, case or sample. Other lines are indented"
    )
  }

  @end_section()
  if heading is not :group | :case | :sample and @headings.has(heading) {
    fail line.error("`{heading.name}` is given twice")
  }

  @headings.push(heading)
  match heading {
    :task => @description.task = amounts.read_name(edit line)
    :seed => @description.seed = amounts.read_constant(edit line)
    :input | :limits => {}
    :group => @read_group(edit line)
    :case => @read_case(edit line)
    :sample => {
      if @description.layout.parts.is_empty() {
        fail line.error("a sample belongs after the input section")
      }

      @last_sample = samples.Section { heading_line: number }
    }
  }
}

// A sample is read once all its lines are known.
fn Parser.end_section(edit self) {
  if @headings.last() == :sample {
    @description.samples.push(samples.read_sample(@last_sample, @description.layout))
  }
}

fn Parser.read_group(edit self, edit line: Scanner) {
  name = read_label(edit line)
  if @has_group(name) { fail line.error("group {name} is given twice") }

  amounts.expect_keyword(edit line, "points")
  @description.groups.push(Group { name, points: amounts.read_count(edit line) })
}

fn Parser.has_group(self, name: Str) -> Bool {
  @description.groups.any(group => group.name == name)
}

fn Parser.read_case(edit self, edit line: Scanner) {
  var case = Case { name: read_label(edit line) }
  if @description.cases.any(other => other.name == case.name) {
    fail line.error("case {case.name} is given twice")
  }

  if line.eat_keyword("count", name_chars) { case.count = amounts.read_count(edit line) }
  if line.eat_keyword("groups", name_chars) {
    while case.groups.is_empty() or line.skip_to_token() is not none {
      group = read_label(edit line)
      if not @has_group(group) { fail line.error("there is no group {group} above") }
      case.groups.push(group)
    }
  }

  @description.cases.push(case)
}

// The name of a group or a case is any one word, such as `2` or `długa-ścieżka`.
fn read_label(edit line: Scanner) -> Text {
  _ = line.skip_to_token()
  label = line.eat_chars_while(c => not c.is_space() and not c.is_unsafe_to_print())
  if label.is_empty() { fail line.error("expected a name") }
  label
}

fn Parser.read_indented(edit self, number: Int, edit line: Scanner) {
  var limit = Limit { line: number, text: line.text.trim(), rules: [] }
  heading = @headings.last() else :task
  limit.rules = match heading {
    :task | :seed =>
      fail line.error("an indented line belongs below input, limits, group, case or sample")
    :sample => {
      @last_sample.lines.push(samples.Line { number, text: line.eat_until('\n') })
      return
    }
    :input => declarations.read_part(edit line, edit @description.layout)
    :limits | :group | :case => rules.read_rules(edit line, @description.layout)
  }

  match heading {
    :group => @description.groups[@description.groups.size - 1].limits.push(limit)
    :case => @description.cases[@description.cases.size - 1].limits.push(limit)
    else => if not limit.rules.is_empty() { @description.limits.push(limit) }
  }
}
