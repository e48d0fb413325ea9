type WholeMinutes = Decimal(0)
type Few = Int where 1 <= it <= 4

fn split_by_std(minutes: Int, shares: [Share]) -> List<Int>? {
  parts = try WholeMinutes(minutes).split_by_weights(shares.map(share => share.units))
  parts.map(part => part.units)
}

test "any split matches std's" (minutes: Size, first: Share, more: List<Share>) {
  shares = [first] + more
  expect split(minutes, shares) == split_by_std(minutes, shares)
}

test "a split with many ties matches std's" (minutes: u8, first: Few, more: List<Few>) {
  shares: List<Share> = ([first] + more).map(weight => Share(semester.Weight(weight)))
  expect split(minutes, shares) == split_by_std(minutes, shares)
}

test "the largest numbers split exactly" {
  most = Int.max_value()
  share: Share = semester.Weight.units(most)
  expect split(most, [share, share, 0.000001]) == [most / 2, most / 2, 1]
}
