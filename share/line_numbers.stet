// Reads and writes lists of line numbers, such as "1–4, 7".
import ./entries { Number }

// Returns the numbers in order, each once. It's none if the text isn't such a list.
pub fn parse(text: Str) -> List<Number>? {
  var found = Set<Number>()
  for part in text.replace("–", "-").split(',') {
    (start, end) = part.cut('-')
    (first, last) = (try parse_number(start), try parse_number(end else start))
    if first > last { return none }
    for number in first..=last { found.add(number) }
  }

  var numbers = List<Number>()
  for number in found { numbers.push(number) }
  numbers.sorted()
}

fn parse_number(text: Str) -> Number? { Number.of(try text.trim().parse_digits(10)) }

pub fn format(numbers: [Number]) -> Text {
  var runs = List<(Int, Int)>()
  for number in numbers.sorted() {
    if runs.last() is some((first, last)) and number <= last + 1 {
      runs[runs.size - 1] = (first, number)
    } else {
      runs.push((number, number))
    }
  }

  runs.map(((first, last)) => if first == last { "{first}" } else { "{first}–{last}" }).join(", ")
}

// As in "line 3" or "lines 1–4, 7".
pub fn describe(numbers: [Number]) -> Text {
  match numbers.size {
    0 => "no lines"
    1 => "line {numbers[0]}"
    else => "lines {format(numbers)}"
  }
}
