test "gaps hold just the absent intervals, and no two of them meet" (is_absent: List<Bool>) {
  var absent = List<Interval>(), covered = List<Interval>()
  for at, flag in is_absent {
    if flag { absent.push(Interval(at)) }
  }

  gaps = as_gaps(absent)
  for at, gap in gaps {
    if at > 0 { expect gaps[at - 1].end < gap.first }
    for interval in gap.first..gap.end { covered.push(interval) }
  }

  expect covered == absent
}
