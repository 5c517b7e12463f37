fn numbered(minutes: [Int]) -> List<Share> {
  List.filled_by(minutes.size, origin => Share { origin, minutes: minutes[origin] })
}

expect shrink(numbered([30, 20]), 25) == numbered([15, 10])
expect shrink(numbered([30, 20]), 50) == numbered([30, 20])
expect shrink(numbered([1, 1, 1, 0]), 1) == [Share { origin: 1, minutes: 1 }]

test "each share is within a minute of its exact proportion" (minutes: List<u8>, wanted: u16) {
  shares = numbered(minutes.map(it => Int(it)))
  whole = shares.sum(it => it.minutes)
  if whole == 0 { return }

  kept = Int(wanted) % whole + 1
  parts = shrink(shares, kept)
  for share in shares {
    given = parts.filter(part => part.origin == share.origin).sum(it => it.minutes)
    expect (given * whole - share.minutes * kept).abs() < whole
  }
}
