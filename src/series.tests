fn seeds_for(text: Str) -> List<Int> {
  wanted = plan.parse(text)
  var series = Series(wanted.gap)
  wanted.requests.map(request => series.set_next(request).seed)
}

test "an issue's first seed is its date and 00" {
  expect seeds_for("2000-01-01 4 easy\n2027-01-12 5 hard\n9999-12-31 6 expert")
    == [2000010100, 2027011200, 9999123100]
}

test "a repeat is passed over, until the gap has gone by" {
  (gap, last_seed) = each(("", 2027011401), ("gap 3", 2027011401), ("gap 2", 2027011400))
  expect seeds_for("{gap}\n2027-01-12 4 hard\n2027-01-13 5 easy\n2027-01-14 4 hard")
    == [2027011200, 2027011300, last_seed]
}

test "the previous issue's solution is passed over, whatever the gap" {
  expect seeds_for("gap 1\n2027-01-29 4 easy\n2027-01-30 4 medium") == [2027012900, 2027013001]
  expect seeds_for("gap 1\n2027-01-28 4 easy\n2027-01-29 5 easy\n2027-01-30 4 medium")[2]
    == 2027013000
}

test "the gap counts from the last time that a puzzle came" {
  text = "gap 4\n2027-01-01 1 easy\n2027-01-02 4 easy\n2027-01-05 1 easy\n2027-01-06 4 easy\n"
  expect seeds_for(text + "2027-01-09 1 easy").size == 5
  expect seeds_for(text + "2027-01-08 1 easy") fails UnmetRequest { cause: :out_of_seeds, .. }
}

test "a gap is in days of the calendar" {
  text = "gap 3\n2028-02-27 1 easy\n2028-02-28 4 easy\n2028-03-01 1 easy"
  expect seeds_for(text).size == 3
  expect seeds_for(text.replace("2028", "2100")) fails UnmetRequest { cause: :out_of_seeds, .. }
}

test "the two solutions of size 2 are mirrors, so one can't follow the other" {
  expect seeds_for("gap 1\n2027-01-11 2 easy\n2030-01-11 2 easy") fails UnmetRequest {
    cause: :out_of_seeds,
    ..,
  }
}

test "an issue whose seeds give no puzzle is too small" {
  set_time_limit(120s)
  expect seeds_for("2027-01-11 1 medium") fails UnmetRequest { cause: :too_small, .. }
}

test "an issue takes the seed that it names, and others pass over its puzzle and its solution" {
  expect seeds_for("2027-01-01 4 hard 2027011200\n2027-01-13 5 easy 0\n2027-01-14 4 hard")
    == [2027011200, 0, 2027011401]
  expect seeds_for("2027-01-01 4 easy 2027012900\n2027-01-30 4 medium") == [2027012900, 2027013001]
}

test "a named seed that gives no puzzle is refused" {
  expect seeds_for("2027-01-12 3 hard 12") fails UnmetRequest {
    cause: :refused_seed(12, :no_puzzle),
    ..,
  }
}

test "a named seed that repeats a puzzle is refused, until the gap has gone by" {
  (first, seed) = (each("", "2027011200"), each(2027011200, 2027011400))
  text = "2027-01-12 4 hard {first}\n2027-01-13 5 easy\n2027-01-14 4 hard {seed}"
  expect seeds_for("{each("", "gap 3")}\n{text}") fails UnmetRequest {
    cause: :refused_seed(seed, :repeat),
    ..,
  }

  expect seeds_for("gap 2\n{text}") == [2027011200, 2027011300, seed]
}

test "a named seed with the previous issue's solution is refused, whatever the gap" {
  expect seeds_for("gap 1\n2027-01-29 4 easy\n2030-01-30 4 medium 2027013000") fails UnmetRequest {
    cause: :refused_seed(2027013000, :giveaway),
    ..,
  }

  expect seeds_for("2027-01-29 4 easy\n2027-01-30 5 easy\n2027-01-31 4 medium 2027013000")[2]
    == 2027013000
}
