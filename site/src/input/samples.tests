// What the tests of the sheet reader share.
import ./reader { read_sheet }

pub const headings =
  "flight,aircraft,crew,planned departure,planned arrival,actual departure,actual arrival"

pub const good_row = "F1,A,X,1970-01-01 06:00,07:00,06:10,07:05"

pub fn problems_in(text: Str) -> List<Text> {
  read_sheet(text).problems.map(it => "{it.line}: {it.message}")
}
