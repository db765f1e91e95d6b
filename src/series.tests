fn seeds_for(text: Str) -> List<Int> {
  wanted = plan.parse(text)
  var series = Series(wanted.gap)
  wanted.slots.map(slot => series.set_next(slot).seed)
}

test "an issue's first seed is its date and 00" {
  expect seeds_for("2000-01-01 4 easy\n2027-01-12 5 hard\n9999-12-31 6 expert")
    == [2000010100, 2027011200, 9999123100]
}

test "a repeat is passed over, until the gap has gone by" {
  (gap, last_seed) = each(("", 2027011401), ("gap 3", 2027011401), ("gap 2", 2027011400))
  expect seeds_for("{gap}\n2027-01-12 4 hard\n2027-01-13 5 easy\n2027-01-14 4 hard")
    == [2027011200, 2027011300, last_seed]
}

test "the previous issue's solution is passed over, whatever the gap" {
  expect seeds_for("gap 1\n2027-01-29 4 easy\n2027-01-30 4 medium") == [2027012900, 2027013001]
  expect seeds_for("gap 1\n2027-01-28 4 easy\n2027-01-29 5 easy\n2027-01-30 4 medium")[2]
    == 2027013000
}

test "the gap counts from the last time that a puzzle came" {
  text = "gap 4\n2027-01-01 1 easy\n2027-01-02 4 easy\n2027-01-05 1 easy\n2027-01-06 4 easy\n"
  expect seeds_for(text + "2027-01-09 1 easy").size == 5
  expect seeds_for(text + "2027-01-08 1 easy") fails OutOfSeeds { .. }
}

test "a gap is in days of the calendar" {
  text = "gap 3\n2028-02-27 1 easy\n2028-02-28 4 easy\n2028-03-01 1 easy"
  expect seeds_for(text).size == 3
  expect seeds_for(text.replace("2028", "2100")) fails OutOfSeeds { .. }
}

test "the two solutions of size 2 are mirrors, so one can't follow the other" {
  expect seeds_for("gap 1\n2027-01-11 2 easy\n2030-01-11 2 easy") fails OutOfSeeds { .. }
}

test "an issue whose seeds give no puzzle fails" {
  set_time_limit(120s)
  expect seeds_for("2027-01-11 1 medium") fails OutOfSeeds { .. }
}
