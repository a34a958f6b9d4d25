// Builds the rows of tied sequences, with the shapes that they're to have.
import random { Rng }
import ./draws
import ./layout { Difference }
import ./row_walk
import ./rows { Row, RowSpace }
import ./sequence_builder { Values }
import ./sequences { Shape }
import ./ties { Column }

pub data Request {
  length: Size,
  space: RowSpace,
  shapes: List<List<Shape>>,  // Those of each column.
  values: Values = :spread,

  // With spread values, every row has this difference, or at least one does if there are shapes.
  difference: Difference? = none,
}

// Takes the shapes of each column. One column may have any, or several may be just sorted.
pub fn supports(shapes: [List<Shape>]) -> Bool {
  shapes.count(column => not column.is_empty()) <= 1
    or shapes.all(column => column.all(shape => shape is :sorted))
}

// The request has to be one that some rows meet.
pub fn build(edit rng: Rng, request: Request) -> List<Row> {
  require request.length > 0, supports(request.shapes)

  shaped = request.shaped_columns()
  lead = shaped.first() else 0
  match request.values {
    :lowest => sequence_builder.build(edit rng, request.column(lead))
      .map(item => request.space.lowest_with(lead, item))
    :highest => sequence_builder.build(edit rng, request.column(lead))
      .map(item => request.space.highest_with(lead, item))
    :spread if shaped.is_empty() => request.draw_shapeless(edit rng)
    :spread if shaped.size > 1 => request.draw_several_sorted(edit rng)
    :spread => request.draw_led_by(edit rng, lead)
  }
}

fn Request.shaped_columns(self) -> List<Column> {
  var columns = List<Column>()
  for column, shapes in @shapes {
    if not shapes.is_empty() { columns.push(column) }
  }

  columns
}

fn Request.column(self, at: Column) -> sequence_builder.Request {
  sequence_builder.Request {
    length: @length,
    low: @space.lowest[at],
    high: @space.highest[at],
    shapes: @shapes[at],
    values: @values,
  }
}

fn Request.draw_shapeless(self, edit rng: Rng) -> List<Row> {
  space = if @difference is some(difference) { @space.with_difference(difference) } else { @space }
  var rows = row_walk.draw(edit rng, space, @length)
  rng.shuffle(edit rows)
  rows
}

fn Request.draw_required_row(self, edit rng: Rng) -> Row? {
  row_walk.draw(edit rng, @space.with_difference(try @difference), 1)[0]
}

// Draws whole rows, and only then gives the lead column its shapes. If that column were drawn
// first, the others would crowd to one end.
fn Request.draw_led_by(self, edit rng: Rng, lead: Column) -> List<Row> {
  column = @column(lead)
  var rows = row_walk.draw(edit rng, @space, @length), missing = List<Int>()
  if @draw_required_row(edit rng) is some(row) { rows[0] = row }  // The first row is always kept.
  if column.must_be_constant() {
    rows.truncate(1)
    missing = List.filled(@length - 1, rows[0][lead])
  } else if column.must_be_distinct() {
    var used = Set<Int>()
    rows.retain(row => used.add(row[lead]))
    unused =
      draws.different(edit rng, column.low, column.high, @length).filter(item => not used.has(item))
    missing = rng.sample(unused, @length - rows.size)
  }

  rows.append(row_walk.draw_with(edit rng, @space, lead, missing))

  // Rows with the same lead item have to be in random order too.
  rng.shuffle(edit rows)
  rows.sort_by_int(row => row[lead])
  column.arrange(edit rng, edit rows)
  rows
}

fn Request.draw_several_sorted(self, edit rng: Rng) -> List<Row> {
  shaped = @shaped_columns()
  required = @draw_required_row(edit rng) else return @draw_sorted(edit rng, @space, @length)

  // The required row goes where it would rank among random ones, and the rest are drawn around it.
  before = row_walk.draw(edit rng, @space, @length - 1).count(row => {
    shaped.sum(column => i128(row[column]) - required[column]) < 0
  })

  @draw_sorted(edit rng, RowSpace { ..@space, highest: required }, before)
    + [required]
    + @draw_sorted(edit rng, RowSpace { ..@space, lowest: required }, @length - 1 - before)
}

// Sorting each column by itself keeps the comparisons true: if l + gap <= r in every row, then that
// holds of the k-th lowest l and the k-th lowest r too.
fn Request.draw_sorted(self, edit rng: Rng, region: RowSpace, count: Size) -> List<Row> {
  var rows = row_walk.draw(edit rng, region, count)
  for column in 0..@shapes.size {
    items = rows.map(row => row[column]).sorted()
    for at, item in items { rows[at][column] = item }
  }

  // The other columns needn't be sorted, or stay in the region.
  row_walk.redraw(edit rng, @space, @shaped_columns(), edit rows)
  rows
}
