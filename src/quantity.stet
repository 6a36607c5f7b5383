// Reads and writes weights, percentages and counts, with no rounding on the way in.
import ./mix { Grams }

const whole: Int = 1_000_000

// In millionths, so 100% is a million.
pub type Percent = Int where 0 <= it <= whole

pub table Unit | places: Int {
  g            | 0
  kg           | 3
  t            | 6
}

pub table BadNumber | message: Str {
  malformed         | "this isn't a number"
  ambiguous         | "this dot could mark thousands or decimals, so write the number without it, in a smaller unit if need be"
  too_large         | "this number is too large"
  part_of_a_gram    | "a weight has to be a whole number of grams"
  not_whole         | "a count has to be a whole number"
  too_precise       | "a percentage has at most 4 decimal places"
  above_100         | "a percentage can't be above 100%"
}

// Returns the number times 10 to the power of `places`, or none if that isn't whole.
fn read_scaled(number: Str, places: Int) -> Int? {
  digits = number.replace("_", "")
  (before, after) = digits.cut('.')
  if not is_digits(before) or not is_digits(after else "0") { fail BadNumber.malformed }

  var fraction: Text = after else ""
  while fraction.ends_with("0") { _ = fraction.pop() }
  if fraction.size > places { return none }

  scaled = "{before}{fraction.pad_end(places, '0')}".to_int() else fail BadNumber.too_large
  scaled
}

fn is_digits(text: Str) -> Bool {
  not text.is_empty() and text.bytes.all(byte => byte.is_digit())
}

// In Brazil, 1.200 kg is a thousand times what it is in English, and a guess either way could ruin
// the books without anyone noticing.
fn could_mark_thousands(number: Str) -> Bool {
  (before, some(after)) = number.cut('.') else return false
  before.size <= 3 and not before.starts_with("0") and after.size == 3 and is_digits(after)
}

pub fn read_weight(number: Str, unit: Unit) -> Grams {
  if could_mark_thousands(number) { fail BadNumber.ambiguous }
  read_scaled(number, unit.places) else fail BadNumber.part_of_a_gram
}

pub fn read_count(number: Str) -> Int {
  if could_mark_thousands(number) { fail BadNumber.ambiguous }
  read_scaled(number, 0) else fail BadNumber.not_whole
}

pub fn read_percent(number: Str) -> Percent {
  millionths = read_scaled(number, 4) else fail BadNumber.too_precise
  Percent.of(millionths) else fail BadNumber.above_100
}

// Rounds to the nearest gram, and a half goes up.
pub fn percent_of(percent: Percent, weight: Grams) -> Grams {
  claim result <= weight
  claim -1_000_000 < 2 * (result * 1_000_000 - weight * percent) <= 1_000_000

  Int((i128(weight) * percent + whole / 2) / whole)
}

// Returns the grams for each percentage, and then the grams that they leave. It rounds their
// running total, so if they add up to 100% they leave nothing. Returns none if they add up to more.
pub fn portions(percents: [Percent], weight: Grams) -> (List<Grams>, Grams)? {
  claim (result is none) == (percents.sum() > whole)
  claim if result is some((parts, rest)) {
    parts.size == percents.size and parts.sum() + rest == weight
  }

  var parts = List<Grams>(), so_far: Percent = 0, given: Grams = 0
  for percent in percents {
    so_far = try Percent.of(so_far + percent)
    due = percent_of(so_far, weight)
    parts.push(due - given)
    given = due
  }

  (parts, weight - given)
}

// Spaces separate the thousands, since they mean the same in every country.
pub fn show_number(number: Int) -> Text { number.with_commas().replace(",", " ") }

pub fn show_weight(grams: Grams) -> Text { "{show_number(grams)} g" }

// As in "1 bag" or "4 000 bags".
pub fn show_count(count: Int, noun: Str) -> Text {
  "{show_number(count)} {noun}{if count == 1 { "" } else { "s" }}"
}

// Never rounds a trace to 0%, or a blend to 100%.
pub fn show_share(part: Grams, total: Grams) -> Text {
  require 0 < part <= total

  hundredths = part.mul_div(10_000, total, :half_up) else panic("a part is at most 100%")
  if hundredths == 0 { return "<0.01%" }
  if hundredths == 10_000 and part < total { return ">99.99%" }
  "{hundredths / 100}.{(hundredths % 100).zero_pad(2)}%"
}
