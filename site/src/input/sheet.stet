// What comes of reading a sheet.
import ../rules/flight { Flight }

// Why a row was left out, or the whole sheet was refused.
pub data Problem { line: Size, message: Text }

pub data Sheet { flights: List<Flight> = [], problems: List<Problem> = [], is_utc: Bool = false }

pub spec fn is_listed(line: Int, problems: [Problem]) -> Bool {
  any problem in problems { problem.line == line }
}
