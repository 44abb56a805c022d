test "a date is midnight in UTC, and an offset is applied" {
  expect parse("1970-01-02") == 86_400
  expect parse("1970-01-02T00:00:01Z") == 86_401
  expect parse("1970-01-02T02:00:00.000+02:00") == 86_400
}

test "a time that is impossible, ambiguous or finer than a second is refused" {
  expect parse(
    each(
      "2023-02-29",
      "01/02/2024",
      "2024-01-01T09:00:00",
      "2024-01-01T09:00:00.5Z",
      "2024-01-01T10:00:00.0000000001Z",
      "9999-12-31T23:59:59-01:00",
    )
  ) is none
}

test "a fraction is refused however small it is, unless it's all zeros" {
  offset = each("Z", "+02:00", "-0130")
  whole = parse("2024-01-01T10:00:00{offset}")
  expect whole is not none
  for places in 0..40 {
    zeros = "0".repeat(places)
    expect parse("2024-01-01T10:00:00.{zeros}0{offset}") == whole
    for digit in 1..=9 {
      expect parse("2024-01-01T10:00:00.{zeros}{digit}{offset}") is none
      expect parse("2024-01-01T10:00:00.{zeros}{digit}0{offset}") is none
      expect parse("2024-01-01T10:00:00,{zeros}{digit}{offset}") is none
    }
  }
}

test "a leap second is read as the second after it" {
  expect parse("1972-06-30T23:59:60Z") == 78_796_800
  expect parse("1972-07-01") == 78_796_800
  expect parse("1972-06-30T12:00:60Z") is none
}

test "no time that can be written is mistaken for an open end" {
  expect parse("0000-01-01") == open_start + 1
  expect parse("9999-12-31T23:59:59Z") == open_end - 1
}

test "each kind of span has its own wording" {
  expect describe(Span { start: open_start, end: open_end }) == "at all times"
  expect describe(Span { start: open_start, end: 0 }) == "until 1970-01-01"
  expect describe(Span { start: -1, end: open_end }) == "from 1969-12-31T23:59:59Z onward"
  expect describe(Span { start: 0, end: 60 }) == "from 1970-01-01 until 1970-01-01T00:01:00Z"
}

type Writable = Int where open_start < it < open_end

test "what is printed reads back as the same instant" (instant: Writable) {
  expect parse(format(instant)) == instant
}
