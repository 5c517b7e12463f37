test "a cell's crews are read once each, in its order" {
  for (cell, crews) in [
    ("X/Y", "X,Y"),
    ("w + y", "W,Y"),
    ("Y/X/y/", "Y,X"),
    ("+Z//X + ann  lee/", "Z,X,ANN LEE"),
    ("Zoë/ZOE\u{308}\u{200b}+Zoe", "ZOË,ZOE"),
    ("X&Y, Z", "X&Y, Z"),
    ("/ + /", ""),
    ("X/tbd+-/NULL/TBD1", "X,TBD1"),
  ] {
    expect read_crews(cell).join(",") == crews
  }
}

test "N/A is no crew wherever it stands, but N and A can be crews" {
  for (cell, crews) in [
    ("n/a", ""),
    ("X/N/A", "X"),
    ("#N/A/X", "X"),
    ("X / n/a + Y", "X,Y"),
    ("N/A/N/A", ""),
    ("N/\u{200b}A", ""),
    ("ANN/A", "ANN,A"),
    ("N/AL", "N,AL"),
    ("A/N", "A,N"),
    ("N+A", "N,A"),
    ("N / A", "N,A"),
  ] {
    expect read_crews(cell).join(",") == crews
  }
}

table Entry | written: Str | name: Str {
  x         | "X"          | "X"
  small_x   | " x"         | "X"
  ann       | "Ann  Lee"   | "ANN LEE"
  al        | "al "        | "AL"
  blank     | ""           | ""
  dash      | "-"          | ""
  tbd       | "tbd"        | ""
  n_a       | "n/a"        | ""
  no_value  | "#N/A"       | ""
}

table Separator | written: Str {
  slash         | "/"
  plus          | "+"
  spaced_slash  | " / "
  spaced_plus   | " + "
}

test "a cell gives just the names in it, whatever is between them" (
  drawn: List<(Entry, Separator)>,
) {
  var cell = "", expected = List<Text>()
  for (entry, separator) in drawn {
    cell += "{entry.written}{separator.written}"
    if entry.name != "" and not expected.has(entry.name) { expected.push(entry.name) }
  }

  expect read_crews(cell) == expected
}

test "a cell with no separator is read as one name" (text: Text) {
  cell = text.replace("/", "").replace("+", "")
  expect read_crews(cell) == if read_assignment(cell) is some(name) { [name] } else { [] }
}
