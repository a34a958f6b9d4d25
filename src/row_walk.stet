// Draws random rows, with each row of a space about as likely as any other.
//
// Drawing one item after another would favour an end, and trying until a row fits could take
// forever. So this takes a random walk among the rows, known as Gibbs sampling. A move slides some
// columns to any place that the others leave them. Columns that hold each other close also slide
// together, since alone they could only creep.
import random { Rng }
import ./draws
import ./rows { Row, RowSpace }
import ./ties { Column, Link }

// This many moves take about 50 ms. A walk makes more only to move every column for every row.
const move_budget = 1 << 21

// Columns that slide together, with the links that stop them on the way down and up.
data Move { columns: List<Column>, floors: List<Link>, ceilings: List<Link> }

type Walk { space: RowSpace, moves: List<Move> }

// A row may resemble the one before it, so their order isn't random.
pub fn draw(edit rng: Rng, space: RowSpace, count: Size) -> List<Row> {
  walk = Walk(space, held: [])
  var row = space.middle()
  walk.stir(edit rng, edit row, among: 1)
  List.filled_by(count, _ => {
    walk.stir(edit rng, edit row, among: count)
    row
  })
}

// Draws a row for each of these items of the given column.
pub fn draw_with(edit rng: Rng, space: RowSpace, given: Column, items: [Int]) -> List<Row> {
  walk = Walk(space, held: [given])
  var row = space.middle()
  space.slide(edit row, given, items.min() else return [])
  walk.stir(edit rng, edit row, among: 1)

  // In rising order, each row is a good start for the next.
  items.sorted().map(item => {
    space.slide(edit row, given, item)
    walk.stir(edit rng, edit row, among: items.size)
    row
  })
}

// Draws each row's items again, apart from those of the held columns.
pub fn redraw(edit rng: Rng, space: RowSpace, held: [Column], edit rows: [Row]) {
  walk = Walk(space, held)
  if walk.moves.is_empty() { return }

  count = rows.size
  for edit row in rows { walk.stir(edit rng, edit row, among: count) }
}

fn Walk.new(space: RowSpace, held: [Column]) -> Walk {
  free = space.tie.clusters().filter(columns => not columns.any(column => held.has(column)))
  moves = free.map(columns => {
    crossing =
      space.tie.links.filter(link => { columns.has(link.smaller) != columns.has(link.larger) })

    Move {
      columns,
      floors: crossing.filter(link => columns.has(link.larger)),
      ceilings: crossing.filter(link => columns.has(link.smaller)),
    }
  })

  Walk { space, moves }
}

// Walks until the row has forgotten where it started, which for a chain of k columns takes about
// k^2 rounds, or until it has used its share of a budget that's divided `among` some rows.
fn Walk.stir(self, edit rng: Rng, edit row: Row, among: Size) {
  rounds = min(4 * row.size * row.size, move_budget.ceil_div(among * @moves.size))
  for _ in 0..rounds {
    for move in @moves { move.make(edit rng, @space, edit row) }
  }
}

fn Move.make(self, edit rng: Rng, space: RowSpace, edit row: Row) {
  var down = i128.max_value(), up = i128.max_value()
  for column in @columns {
    down = min(down, i128(row[column]) - space.lowest[column])
    up = min(up, i128(space.highest[column]) - row[column])
  }

  for link in @floors { down = min(down, slack(row, link)) }
  for link in @ceilings { up = min(up, slack(row, link)) }

  // The distance may not fit in an Int, so draw where the first column lands.
  first: i128 = row[@columns[0]]
  distance = draws.between(edit rng, Int(first - down), Int(first + up)) - first
  for column in @columns { row[column] = Int(row[column] + distance) }
}

fn slack(row: Row, link: Link) -> i128 { i128(row[link.larger]) - row[link.smaller] - link.gap }
