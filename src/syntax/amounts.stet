// Reads names, and amounts such as `2*10^5` or `n - 1`.
import scan { Scanner }
import /src/layout { Amount, Layout }

pub const name_chars = ascii_set_where(c => c is 'a'..='z' | 'A'..='Z' | '0'..='9' | '_')
const digits = ascii_set("0123456789_")

// One side of a limit. A sequence stands for each of its items, plus the offset.
pub type Operand = amount(Amount) | items(sequence: Size, offset: Int)

pub fn is_at_name(edit line: Scanner) -> Bool {
  line.skip_to_token() is some(byte) and byte.is_letter()
}

pub fn read_name(edit line: Scanner) -> Text {
  if not is_at_name(edit line) { fail line.error("expected a name") }
  line.eat_word(name_chars)
}

pub fn expect_keyword(edit line: Scanner, keyword: Str) {
  if not line.eat_keyword(keyword, name_chars) { fail line.error("expected `{keyword}`") }
}

pub fn read_amount(edit line: Scanner, layout: Layout) -> Amount {
  read_sum(edit line, layout.numbers, is_constant: false)
}

pub fn read_operand(edit line: Scanner, layout: Layout) -> Operand {
  names = layout.numbers + layout.sequences.map(slot => slot.name)
  sum = read_sum(edit line, names, is_constant: false)
  if sum.number is some(at) and at >= layout.numbers.size {
    return :items(at - layout.numbers.size, sum.offset)
  }

  :amount(sum)
}

pub fn read_constant(edit line: Scanner) -> Int {
  read_sum(edit line, [], is_constant: true).offset
}

fn read_sum(edit line: Scanner, names: [Text], is_constant: Bool) -> Amount {
  var number: Size? = none, total: i128 = 0, sign = if line.eat_token("-") { -1 } else { 1 }
  loop {
    if not is_constant and is_at_name(edit line) {
      name = read_name(edit line)
      if number is not none or sign < 0 { fail too_complex(line) }
      number = names.find(name) else fail line.error("`{name}` isn't declared as a number above")
      if line.eat_token("*") or line.eat_token("^") or line.eat_token("/") {
        fail too_complex(line)
      }
    } else {
      product = read_product(edit line, is_constant)
      total = total.checked_add(sign * product) else fail too_large(line)
    }

    sign = if line.eat_token("+") { 1 } else if line.eat_token("-") { -1 } else { break }
  }

  Amount { number, offset: Int.of(total) else fail too_large(line) }
}

pub fn read_count(edit line: Scanner) -> Size {
  Size.of(read_constant(edit line)) else fail line.error("expected a number from 0 to 2^56")
}

pub fn shifted(line: Scanner, amount: Amount, change: i128) -> Amount {
  Amount { ..amount, offset: Int.of(change + amount.offset) else fail too_large(line) }
}

fn read_product(edit line: Scanner, is_constant: Bool) -> i128 {
  var product: i128 = 1
  loop {
    base = read_digits(edit line, is_constant)
    exponent = if line.eat_token("^") { read_digits(edit line, is_constant) } else { 1 }

    // Within 128 steps the product has overflowed, or it has stopped changing.
    for _ in 0..Int(min(exponent, 128)) {
      product = product.checked_mul(base) else fail too_large(line)
    }

    if not line.eat_token("*") { return product }
  }
}

fn read_digits(edit line: Scanner, is_constant: Bool) -> u64 {
  if is_at_name(edit line) {
    if not is_constant { fail too_complex(line) }
    name = read_name(edit line)
    fail line.error("expected a constant, and not `{name}`")
  }

  word = line.eat_word(digits).replace("_", "")
  if word.is_empty() { fail line.error("expected a number") }
  word.to_u64() else fail too_large(line)
}

fn too_large(line: Scanner) -> scan.ParseError {
  line.error("a number doesn't fit in a signed 64-bit integer")
}

fn too_complex(line: Scanner) -> scan.ParseError {
  line.error("an amount is a constant, or one name plus or minus a constant")
}
