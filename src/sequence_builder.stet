// Builds a random sequence that has several shapes at once.
import random { Rng }
import ./draws
import ./sequences { Shape }

// Which of the allowed values a sequence uses.
pub type Values = spread | lowest | highest

pub data Request {
  length: Size,
  low: Int,
  high: Int,
  shapes: List<Shape>,
  values: Values = :spread,
}
  where not shapes.has(:permutation)  // Demands turns that into `distinct` and a range.

// The request has to be one that some sequence meets.
pub fn build(edit rng: Rng, request: Request) -> List<Int> {
  if request.length == 0 { return [] }

  var items = request.draw_sorted(edit rng)
  request.arrange(edit rng, edit items)
  items
}

// Takes sorted items, or rows that are sorted by them, to a random order that the shapes allow.
pub fn Request.arrange<T>(self, edit rng: Rng, edit items: [T]) {
  if @shapes.has(:sorted) { return }

  if @shapes.has(:reversed) {
    items.reverse()
  } else if @most_misplaced() is some(most) {
    misplace(edit rng, edit items, min(most, items.size))
  } else {
    rng.shuffle(edit items)
  }
}

fn Request.draw_sorted(self, edit rng: Rng) -> List<Int> {
  (low, high) = @value_range()
  if @must_be_constant() {
    return List.filled(@length, draws.between(edit rng, low, high))
  }

  var items = if @must_be_distinct() {
    draws.different(edit rng, low, high, @length)
  } else {
    List.filled_by(@length, _ => draws.between(edit rng, low, high))
  }

  items.sort()
  items
}

fn Request.value_range(self) -> (Int, Int) {
  width = if @must_be_distinct() { @length - 1 } else { 0 }
  match @values {
    :spread => (@low, @high)
    :lowest => (@low, @low + width)
    :highest => (@high - width, @high)
  }
}

pub fn Request.must_be_distinct(self) -> Bool { @shapes.has(:distinct) }

// Equal items are the one way that always works to be reversed and still sorted, or nearly so.
pub fn Request.must_be_constant(self) -> Bool {
  is_rising = @shapes.has(:sorted) or @most_misplaced() is not none
  not @must_be_distinct() and (@shapes.has(:constant) or (@shapes.has(:reversed) and is_rising))
}

fn Request.most_misplaced(self) -> Size? {
  @shapes.filter_map(shape => if shape is :nearly_sorted(most) { some(most) } else { none }).min()
}

// Moves the items at `count` random places around one cycle.
fn misplace<T>(edit rng: Rng, edit items: [T], count: Size) {
  var places = draws.different(edit rng, 0, items.size - 1, count)
  rng.shuffle(edit places)
  for at in 1..places.size { items.swap(places[at - 1], places[at]) }
}
