// The price factors, which multiply each block's revenue.

pub type Number = Decimal(4)
pub type Factor = Number where 0 < it <= 10

const max_factors = 200

// They're in rising order, and the base price is one of them.
pub type Factors = List<Factor>
  where it.size <= max_factors, it.has(1), every at in 1..it.size { it[at - 1] < it[at] }

pub type Problem = bad_entry(Text) | bad_number(Text) | backward(Text) | too_many

pub fn Problem.message(self) -> Text {
  match self {
    :bad_entry(entry) => "\"{entry}\" should be a factor or FROM:TO:STEP, as in 0.3:0.9:0.1"
    :bad_number(word) =>
      "\"{word}\" isn't a number above 0 and at most 10, with at most four decimal places"
    :backward(entry) => "the range \"{entry}\" starts above its end"
    :too_many => "there are more than {max_factors} factors, counting 1"
  }
}

pub fn text(factor: Factor) -> Text { factor.text().without_trailing_zeros() }

pub fn parse_number(padded: Str) -> Factor {
  word = padded.trim()
  number = Number.read(word) else fail Problem.bad_number(word)
  Factor.of(number) else fail Problem.bad_number(word)
}

// Returns FROM, TO and STEP. A single factor is a range that ends where it starts.
fn parse_range(entry: Str) -> (Factor, Factor, Factor) {
  match entry.split(':').map(word => parse_number(word)) {
    [factor] => (factor, factor, 1)
    [from, to, step] if from <= to => (from, to, step)
    [_, _, _] => fail Problem.backward(entry)
    else => fail Problem.bad_entry(entry)
  }
}

// Reads factors and ranges, such as "0.3:0.9:0.1,1.25".
pub fn parse(list: Str) -> Factors {
  var found: List<Factor> = [1]
  for entry in list.split(',') {
    (from, to, step) = parse_range(entry)
    for units in from.units..=to.units by step.units {
      found.push_unique(Factor(Number.units(units)))
      if found.size > max_factors { fail Problem.too_many }
    }
  }

  found.sorted()
}
