// Finds times of day, so that they can be left out.
part of figures

// For an hour that ends here, returns where the minutes of "14.30 Uhr" or "14 h 30" start.
fn Row.worded_minutes(self, hour_end: Int) -> Int? {
  if @at(hour_end) == '.' {
    word = if @at(hour_end + 3).is_space() { hour_end + 4 } else { hour_end + 3 }
    is_uhr = (@at(word), @at(word + 1), @at(word + 2)) == ('U', 'h', 'r') and not @is_word(word + 3)
    return if is_uhr { hour_end + 1 } else { none }
  }

  // A space that doesn't break joins the groups of an amount, as in "8 h 12 500,00".
  joint = @at(hour_end + 5)
  if joint.is_space() and joint != ' ' and @count_digits(hour_end + 6) == 3 { return none }
  is_h = @at(hour_end).is_space() and @at(hour_end + 1) == 'h' and @at(hour_end + 2).is_space()
  if is_h { hour_end + 3 } else { none }
}

// Returns where a time of day's digits end, as in 9:05, 14:30:59, 14h30, 14 h 30 or 14.30 Uhr. The
// ratio 80:20 isn't one.
fn Row.time_end(self, start: Int) -> Int? {
  claim if result is some(end) {
    start < end
      and not is_numeral(char_in(@chars, end))
      and every column in start..end { is_in_time(@chars, column) }
  }

  hour_end = start + @count_digits(start)
  if not (1 <= hour_end - start <= 2) or @number(start, hour_end - start) > 24 { return none }

  if @worded_minutes(hour_end) is some(minutes) {
    if @count_digits(minutes) != 2 or @at(minutes) > '5' or @has_more_digits(minutes + 2) {
      return none
    }

    is_past_midnight = @number(start, hour_end - start) == 24 and @number(minutes, 2) > 0
    return if is_past_midnight { none } else { minutes + 2 }
  }

  var end = hour_end
  while @at(end) is ':' | 'h' and @count_digits(end + 1) == 2 {
    if @at(end + 1) > '5' { return none }
    end += 3
  }

  if end > hour_end and not @has_more_digits(end) { end } else { none }
}

// The end of 50:20:10 only looks like a time of day.
fn Row.continues_ratio(self, previous: Number?, column: Int) -> Bool {
  previous?.digits.end == column - 1 and @at(column - 1) == ':'
}
