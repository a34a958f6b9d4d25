// Builds the rows of tied sequences, with the shapes that they're to have.
import random { Rng }
import ./draws
import ./row_walk
import ./rows { Row, RowSpace }
import ./sequence_builder { Values }
import ./sequences { Shape }

pub data Request {
  length: Size,
  space: RowSpace,
  shapes: List<List<Shape>>,  // Those of each column.
  values: Values,
}

// Takes the shapes of each column. One column may have any, or several may be just sorted.
pub fn supports(shapes: [List<Shape>]) -> Bool {
  shapes.count(column => not column.is_empty()) <= 1
    or shapes.all(column => column.all(shape => shape is :sorted))
}

// The request has to be one that some rows meet.
pub fn build(edit rng: Rng, request: Request) -> List<Row> {
  require request.length > 0, supports(request.shapes)

  shaped = request.shaped_columns()
  lead = shaped.first() else 0
  match request.values {
    :lowest => sequence_builder.build(edit rng, request.column(lead))
      .map(item => request.space.lowest_with(lead, item))
    :highest => sequence_builder.build(edit rng, request.column(lead))
      .map(item => request.space.highest_with(lead, item))
    :spread if shaped.size > 1 => draw_sorted(edit rng, request.space, request.length, shaped)
    :spread => request.draw_led_by(edit rng, lead)
  }
}

fn Request.shaped_columns(self) -> List<Size> {
  var columns = List<Size>()
  for column, shapes in @shapes {
    if not shapes.is_empty() { columns.push(column) }
  }

  columns
}

fn Request.column(self, at: Size) -> sequence_builder.Request {
  sequence_builder.Request {
    length: @length,
    low: @space.lowest[at],
    high: @space.highest[at],
    shapes: @shapes[at],
    values: @values,
  }
}

// Draws whole rows, and only then gives the lead column its shapes. If that column were drawn
// first, the others would crowd to one end.
fn Request.draw_led_by(self, edit rng: Rng, lead: Size) -> List<Row> {
  column = @column(lead)
  var rows = row_walk.draw(edit rng, @space, @length), missing = List<Int>()
  if column.must_be_constant() {
    rows.truncate(1)
    missing = List.filled(@length - 1, rows[0][lead])
  } else if column.must_be_distinct() {
    var used = Set<Int>()
    rows.retain(row => used.add(row[lead]))
    unused =
      draws.different(edit rng, column.low, column.high, @length).filter(item => not used.has(item))
    missing = rng.sample(unused, @length - rows.size)
  }

  rows.append(row_walk.draw_with(edit rng, @space, lead, missing))

  // Rows with the same lead item have to be in random order too.
  rng.shuffle(edit rows)
  rows.sort_by_int(row => row[lead])
  column.arrange(edit rng, edit rows)
  rows
}

// Sorting each column by itself keeps the comparisons true: if l + gap <= r in every row, then that
// holds of the k-th lowest l and the k-th lowest r too.
fn draw_sorted(edit rng: Rng, space: RowSpace, count: Size, shaped: [Size]) -> List<Row> {
  var rows = row_walk.draw(edit rng, space, count)
  for column in 0..space.lowest.size {
    items = rows.map(row => row[column]).sorted()
    for at, item in items { rows[at][column] = item }
  }

  // The other columns weren't meant to be sorted.
  row_walk.redraw(edit rng, space, shaped, edit rows)
  rows
}
