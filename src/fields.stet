// Takes one line of a project file apart. A line is a keyword, a name and some `key=value` fields.
import decimal
import time { Date }
import ./project { Compacted, Dug, DugVolume, Factor, Meters, Money, Price, Ratio, max_meters }

// What's wrong with a line.
pub data Mistake { message: Text }

// The fields that haven't been used yet.
pub type Fields { unused: Map<Text, Text> }

pub fn Fields.read(words: [Str]) -> Fields {
  var unused = Map<Text, Text>()
  for word in words {
    (key, some(value)) = word.cut('=')
      else fail Mistake { message: "expected key=value, but found \"{word}\"" }
    if unused.has(key) { fail Mistake { message: "{key}= is given twice" } }
    unused[key] = value
  }

  Fields { unused }
}

pub fn Fields.has(self, key: Str) -> Bool { @unused.has(key) }

// Refuses a field that nothing used, since a misspelled date or limit mustn't be ignored.
pub fn Fields.finish(self) {
  if @unused.keys().first() is some(key) {
    fail Mistake { message: "{key}= doesn't belong on this line" }
  }
}

pub fn Fields.text(edit self, key: Str) -> Text {
  @unused.swap_remove(key) else fail Mistake { message: "{key}= is missing" }
}

fn Fields.value<T: Owned>(edit self, key: Str, expected: Str, parse: fn(Str) -> T?) -> T {
  text = @text(key)
  parse(text) else fail Mistake { message: "{key}={text} should be {expected}" }
}

// A volume, a limit or a price. Many engineers write 12.000 for twelve thousand, so that's refused.
fn Fields.amount<T: Owned>(edit self, key: Str, expected: Str, parse: fn(Str) -> T?) -> T {
  if @unused.get(key) is some(text) and digits_after_point(text) > 2 {
    advice = "write thousands with no separator"
    fail Mistake { message: "{key}={text} has more than two digits after its point: {advice}" }
  }

  @value(key, expected, parse)
}

fn digits_after_point(text: Str) -> Size {
  after = text.cut('.').1 else return 0
  after.bytes.find_where(byte => not byte.is_digit()) else after.size
}

pub fn Fields.yes_or_no(edit self, key: Str) -> Bool {
  @value(key, "yes or no", text => if text is "yes" | "no" { text == "yes" } else { none })
}

pub fn Fields.date(edit self, key: Str) -> Date {
  @value(key, "a date such as 2027-06-14", text => Date.parse(text))
}

pub fn Fields.station(edit self, key: Str) -> Meters {
  @value(key, "a station such as 2+050 or 2050, up to 10000+000", text => parse_station(text))
}

pub fn Fields.meters(edit self, key: Str) -> Meters {
  @value(key, "whole meters, up to 10000000", text => Meters.of(try text.parse_digits(10)))
}

pub fn Fields.price(edit self, key: Str) -> Price {
  expected = "a price from 0 to 1000000, with at most two decimals"
  @amount(key, expected, text => Price.of(try Money.read(text)))
}

pub fn Fields.dug(edit self, key: Str) -> DugVolume {
  expected = "a volume from 1 to 1000000000, with at most one decimal"
  @amount(key, expected, text => DugVolume.of(try Dug.read(text)))
}

pub fn Fields.compacted(edit self, key: Str) -> Compacted {
  expected = "a whole volume from 1 to 1000000000"
  @amount(key, expected, text => Compacted.of(try decimal.read(text, 0)))
}

pub fn Fields.factor(edit self, key: Str) -> Factor {
  expected = "a factor from 0.5 to 2, with at most three decimals"
  @value(key, expected, text => Factor.of(try Ratio.read(text)))
}

// The meters need all three digits, so that a station in hundreds, such as 24+50, isn't misread.
fn parse_station(text: Str) -> Meters? {
  (before, after) = text.cut('+')
  number = try Meters.of(try before.parse_digits(10))
  meters = after else return number
  if meters.size != 3 { return none }
  Meters.of(number * 1000 + try Meters.of(try meters.parse_digits(10)))
}

test parse_station {
  "2+050"     => 2050
  "2050"      => 2050
  "10000+000" => max_meters
  "10000+001" => none
  "24+50"     => none
  "-5"        => none
  "+500"      => none
}
