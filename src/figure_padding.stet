// Finds the padding that may stand between a number and its currency or sign.
part of figures

fn is_bracket(char: Char) -> Bool { char is '[' | ']' }

// Apart from spaces, these may pad an amount.
fn is_fill(char: Char) -> Bool { is_bracket(char) or char is ':' | '*' | '_' | '.' | '…' }

// Whether a point ends a sentence, an ordinal or a currency such as Fr., and so isn't a fill.
fn Row.is_full_stop(self, column: Int) -> Bool {
  before = @at(column - 1)
  if @at(column) != '.' or before.is_space() or is_fill(before) { return false }
  is_alone = (@at(column + 1).is_space() or @at(column + 1) == ')') and @at(column + 2) != '.'
  is_alone or @whole_currency_beside(column + 1, :before) is not none
}

// Padding doesn't part an amount from its currency or its sign.
fn Row.is_padding(self, column: Int) -> Bool {
  @at(column).is_space() or (is_fill(@at(column)) and not @is_full_stop(column))
}

fn Row.padding_start(self, end: Int) -> Int {
  var start = end
  while start > 0 and @is_padding(start - 1) { start -= 1 }
  start
}

fn Row.padding_end(self, start: Int) -> Int {
  claim result >= start and has_no_numeral(@chars, start, result)

  var end = start
  while end < @chars.size and @is_padding(end) { end += 1 }
  end
}

// Takes in the brackets of an input field, so that its padding doesn't end a message's value.
fn Row.with_brackets(self, extent: Span, free: Int) -> Span {
  claim result.start <= extent.start and result.end >= extent.end

  var wider = extent
  for column in reverse max(@padding_start(extent.start), free)..extent.start {
    if @at(column) == '[' { wider.start = column }
    if is_bracket(@at(column)) { break }
  }

  for column in extent.end..@padding_end(extent.end) {
    if @at(column) == ']' { wider.end = column + 1 }
    if is_bracket(@at(column)) { break }
  }

  wider
}
