// Splits a description into sections. A line at the margin is a heading, and the indented lines
// below belong to it.
import scan { Scanner }
import ./amounts { name_chars }
import ./mistakes { Mistake }

pub type Heading = task | seed | input | limits | group | case | sample

// A line that isn't blank, without its comment.
pub data Line { number: Int, text: Str }

pub data Section {
  heading: Heading,
  heading_line: Line,
  lines: List<Line> = [],
  stray_line: Int? = none,  // The line at the margin that ends it, if that isn't a heading.
}

// Passes each section to `reader` as soon as it ends, so that the first mistake is reported.
pub fn for_each(text: Str, reader: fn(Section) fails Mistake) {
  var open: Section? = none
  for at, typed in text.trim_prefix("\u{feff}").lines() {
    line = Line { number: at + 1, text: typed.cut('#').0 }
    if line.text.is_blank() { continue }

    if line.text[0].is_space() {
      if edit open is some(section) {
        section.lines.push(line)
      } else {
        fail wrongly_indented(line)
      }

      continue
    }

    heading = line.heading()
    if edit open is some(section) {
      if heading is none { section.stray_line = line.number }
      reader(section)
    }

    open = Section { heading: heading else fail not_a_heading(line), heading_line: line }
  }

  if open is some(section) { reader(section) }
}

fn Line.heading(self) -> Heading? {
  var scanner = scan.new(@text)
  Heading.from_name(scanner.eat_word(name_chars))
}

// Passes the line to `reader`, which has to read all of it. Any mistake gets the line's number.
pub fn Line.read<T>(self, reader: fn(edit Scanner) -> T fails scan.ParseError) -> T {
  var scanner = scan.new(@text)
  found = reader(edit scanner) catch e { fail Mistake.at(@number, e.message) }
  if scanner.skip_to_token() is not none {
    fail Mistake.at(@number, "unexpected `{scanner.rest.trim()}`")
  }

  found
}

pub fn Section.check_is_empty(self) {
  if @lines.first() is some(line) { fail wrongly_indented(line) }
}

fn wrongly_indented(line: Line) -> Mistake {
  Mistake.at(line.number, "an indented line belongs below input, limits, group, case or sample")
}

fn not_a_heading(line: Line) -> Mistake {
  Mistake.at(
    line.number,
    "expected task, seed, input, limits, group, case or sample. Other lines are indented",
  )
}
