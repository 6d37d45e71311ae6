// Reads dates.
part of figures

// `year` has the last two digits, and `century` those before them, if they're written.
pub data Date { century: Int?, year: Int, month: Int, day: Int }

pub fn Value.without_century(self) -> Value {
  if self is :date(date) { :date(Date { ..date, century: none }) } else { self }
}

// Whether two values are equal, or would be if one of them left its century out.
pub fn Value.matches(self, other: Value) -> Bool {
  self == other or @without_century() == other or self == other.without_century()
}

// Where the next part of a date starts. One space may follow a point.
fn Row.after_date_mark(self, column: Int) -> Int {
  if @at(column) == '.' and @at(column + 1).is_space() { column + 2 } else { column + 1 }
}

// Three numbers in the shape of a date, with where the last two start and where it ends.
data DateShape { date: Date, second_start: Int, third_start: Int, end: Int }

// Reads 8.1.2027, 08. 01. 27, 08/01/2027 or 2027-01-08.
fn Row.date_shape_at(self, start: Int) -> DateShape? {
  claim if result is some(shape) {
    start < shape.end
      and not is_numeral(char_in(@chars, shape.end))
      and is_shaped_like_date(@chars, Span { row: @index, start, end: shape.end })
  }

  first = @count_digits(start)
  mark = @at(start + first)
  second_start = @after_date_mark(start + first)
  second = @count_digits(second_start)
  third_start = @after_date_mark(second_start + second)
  third = @count_digits(third_start)
  end = third_start + third
  if mark is not '.' | '/' | '-' or @at(second_start + second) != mark { return none }
  if not (1 <= second <= 2) or (@at(end) == mark and @at(end + 1).is_digit()) { return none }

  (day, year, has_century) = match (first, third) {
    (4, 2) => (@number(third_start, 2), @number(start, 4), true)
    (1..=2, 2 | 4) => (@number(start, first), @number(third_start, third), third == 4)
    else => return none
  }

  century = if has_century { year / 100 } else { none }
  date = Date { century, year: year % 100, month: @number(second_start, second), day }
  DateShape { date, second_start, third_start, end }
}

// Whether the spaces in what looks like a date more likely stand between two figures.
fn Row.is_several_figures(self, shape: DateShape) -> Bool {
  is_second_apart = @at(shape.second_start - 1).is_space()
  is_third_apart = @at(shape.third_start - 1).is_space()
  if not is_second_apart and not is_third_apart { return false }

  // A date with no year may have an amount or a time after it, as in "08.01. 14:30".
  if @has_more_digits(shape.end) or @time_end(shape.third_start) is not none { return true }

  // A list's number may have a date or an amount after it, as in "1. 08. 01. 27" or "1. 12.50".
  if @date_shape_at(shape.second_start) is some(later) and later.date.month <= 12 { return true }
  if is_second_apart and is_third_apart { return false }
  may_be_amount = is_second_apart and shape.date.century is none and @at(shape.second_start) != '0'
  may_be_amount or not (1 <= shape.date.month <= 12 and shape.date.day <= 31)
}
