test "half past six can be written in many ways" {
  text =
    each("06:30", "6:30", "0630", "630", "06:30:59", "07:30+01:00", "01:30-05", "06:30:00.000Z")
  expect read_time(text)?.clock == 390
  expect read_time("1970-01-02{each(" ", "T")}{text}")?.following(0) == 1440 + 390
}

test "what isn't plainly a time is refused" {
  text = each(
    "",
    "30",
    "6:3",
    "06:60",
    "24:01",
    "6:30 PM",
    "6:30:00 PM",
    "-630",
    "é5",
    "06:30+x",
    "2027-02-30 06:30",
    "2027-01-05",
    "05/01/2027 06:30",
  )
  expect read_time(text) is none
}

test "a time with no date rolls over midnight in either direction" {
  expect read_time("00:20")?.following(1430) == 1460
  expect read_time("23:55")?.following(1445) == 1435
  expect read_time("2400")?.following(1400) == 1440
}

test "a time with no date is from 3 hours before the one it follows, to under 21 after" {
  expect read_time("07:00")?.following(10 * 60) == 7 * 60
  expect read_time("06:59")?.following(10 * 60) == 31 * 60 - 1
}

test "no text makes the reader panic" (text: Text) {
  _ = read_time(text)
  _ = read_time("2027-01-05 {text}")
}
