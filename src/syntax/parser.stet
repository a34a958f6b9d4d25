// Reads a description, one section at a time.
import scan { Scanner }
import /src/description { Case, Description, Group }
import /src/limits { Limit, Rule }
import ./amounts { name_chars }
import ./declarations
import ./mistakes { Mistake }
import ./rules
import ./samples
import ./sections { Heading, Line, Section }

type Parser { description: Description = Description {}, headings: List<Heading> = [] }
  claim @description.has_distinct_group_names()

pub fn parse(text: Str) -> Description {
  claim if succeeds { result.has_distinct_group_names() }

  var parser = Parser {}
  sections.for_each(text, section => {
    section.heading_line.read((edit line) => parser.read_heading(section.heading, edit line))
    parser.read_body(section)
  })

  if parser.missing_part() is some(part) {
    fail Mistake { message: "the description has no {part}" }
  }

  parser.description
}

fn Parser.missing_part(self) -> Text? {
  if @description.task.is_empty() { return "task" }
  if @description.layout.parts.is_empty() { return "input" }
  if @description.groups.is_empty() { return "group" }
  none
}

fn Parser.read_heading(edit self, heading: Heading, edit line: Scanner) {
  amounts.expect_keyword(edit line, heading.name)
  if heading is not :group | :case | :sample and @headings.has(heading) {
    fail line.error("`{heading.name}` is given twice")
  }

  @headings.push(heading)
  match heading {
    :task => @description.task = amounts.read_name(edit line)
    :seed => @description.seed = amounts.read_constant(edit line)
    :input | :limits => {}
    :group => @read_group(edit line)
    :case => @read_case(edit line)
    :sample => if @description.layout.parts.is_empty() {
      fail line.error("a sample belongs after the input section")
    }
  }
}

fn Parser.read_group(edit self, edit line: Scanner) {
  name = read_label(edit line)
  if @has_group(name) { fail line.error("group {name} is given twice") }

  amounts.expect_keyword(edit line, "points")
  @description.groups.push(Group { name, points: amounts.read_count(edit line) })
}

fn Parser.has_group(self, name: Str) -> Bool {
  @description.groups.any(group => group.name == name)
}

fn Parser.read_case(edit self, edit line: Scanner) {
  var case = Case { name: read_label(edit line) }
  if @description.cases.any(other => other.name == case.name) {
    fail line.error("case {case.name} is given twice")
  }

  if line.eat_keyword("count", name_chars) { case.count = amounts.read_count(edit line) }
  if line.eat_keyword("groups", name_chars) {
    while case.groups.is_empty() or line.skip_to_token() is not none {
      group = read_label(edit line)
      if not @has_group(group) { fail line.error("there is no group {group} above") }
      case.groups.push(group)
    }
  }

  @description.cases.push(case)
}

// The name of a group or a case is any one word, such as `2` or `długa-ścieżka`.
fn read_label(edit line: Scanner) -> Text {
  _ = line.skip_to_token()
  label = line.eat_chars_while(c => not c.is_space() and not c.is_unsafe_to_print())
  if label.is_empty() { fail line.error("expected a name") }
  label
}

// A group's or a case's heading has just been read, so it's the last one.
fn Parser.read_body(edit self, section: Section) {
  match section.heading {
    :task | :seed => section.check_is_empty()
    :input => for line in section.lines { @read_declaration(line) }
    :limits => @description.limits.append(@read_limits(section))
    :group => @description.groups[@description.groups.size - 1].limits = @read_limits(section)
    :case => @description.cases[@description.cases.size - 1].limits = @read_limits(section)
    :sample => @description.samples.push(samples.read_sample(section, @description.layout))
  }
}

// A declaration may be one of the task's limits too, as a tree's is.
fn Parser.read_declaration(edit self, line: Line) {
  implied =
    line.read((edit scanner) => declarations.read_part(edit scanner, edit @description.layout))
  if not implied.is_empty() { @description.limits.push(limit_of(line, implied)) }
}

fn Parser.read_limits(self, section: Section) -> List<Limit> {
  section.lines.map(line => {
    limit_of(line, line.read((edit scanner) => rules.read_rules(edit scanner, @description.layout)))
  })
}

fn limit_of(line: Line, take rules: List<Rule>) -> Limit {
  Limit { line: line.number, text: line.text.trim(), rules }
}
