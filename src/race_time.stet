// Elapsed times, as timing companies write them.

// Whole milliseconds, so that a tie is exact. Zero isn't a time: some timing systems write it for a
// runner who didn't finish, and it would beat everybody.
pub type RaceTime = Int where it > 0

// Reads M:SS or H:MM:SS, with up to three decimals.
pub fn parse(text: Str) -> RaceTime? {
  (whole, decimals) = text.cut('.')
  seconds = match whole.split(':').list() {
    [m, s] => try append_sixtieths(try m.parse_digits(10), s)
    [h, m, s] => try append_sixtieths(try append_sixtieths(try h.parse_digits(10), m), s)
    else => return none
  }

  fraction = if decimals is some(digits) { try parse_thousandths(digits) } else { 0 }
  RaceTime.of(try (try seconds.checked_mul(1000)).checked_add(fraction))
}

// Turns hours into minutes, or minutes into seconds, and adds the two digits that follow them.
fn append_sixtieths(units: Int, digits: Str) -> Int? {
  sixtieths = try digits.parse_digits(10)
  if digits.size != 2 or sixtieths >= 60 { return none }
  (try units.checked_mul(60)).checked_add(sixtieths)
}

fn parse_thousandths(digits: Str) -> Int? {
  if 1 <= digits.size <= 3 { digits.pad_end(3, '0').parse_digits(10) } else { none }
}

// Shows every digit that counts, so that two times look the same only if they tie.
pub fn format(time: RaceTime) -> Text {
  seconds = time / 1000
  minutes = seconds / 60
  start = if minutes < 60 { "{minutes}" } else { "{minutes / 60}:{(minutes % 60).zero_pad(2)}" }
  var text = "{start}:{(seconds % 60).zero_pad(2)}.{(time % 1000).zero_pad(3)}"
  while text.ends_with("0") { _ = text.pop() }
  text.trim_suffix(".")
}

test "times are read with or without hours and decimals" {
  expect parse("38:10") == 2_290_000
  expect parse("0:38:10.5") == 2_290_500
  expect parse("1:15:00.025") == 4_500_025
  expect parse("75:00") == 4_500_000
}

test "anything else is refused" {
  expect parse(each("", "38", "38:1", "38:60", "1:60:00", "-1:00", "1:00:00:00", "38:10.")) is none
  expect parse(each("38:10.1234", "38:10.-1", "0:00", "0:00:00.0", "9999999999999999:00")) is none
}

test "times are shown in their shortest exact form" {
  expect format(2_290_000) == "38:10"
  expect format(2_290_500) == "38:10.5"
  expect format(3_600_000) == "1:00:00"
  expect format(25) == "0:00.025"
}

test "a time that's shown reads back the same" (time: RaceTime) {
  expect parse(format(time)) == time
}
