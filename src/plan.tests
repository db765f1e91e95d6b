fn request(date: Str, size: GridSize, difficulty: Difficulty) -> Request {
  Request { date: parse_date(date) else panic("a bad date"), size, difficulty, seed: none }
}

test "comments, blank lines, tabs and Windows line ends are accepted" {
  plan = parse(
    "\u{feff}# Week 2\r\n\tgap  180 \r\n2027-01-11 4 easy\r\n \t\r\n"
      + "  #gap 2\n  2027-01-12\t5  hard "
  )
  expect plan.gap == 180
  expect plan.requests == [request("2027-01-11", 4, :easy), request("2027-01-12", 5, :hard)]
}

test "the lowest and the highest date, size and gap are accepted" {
  plan = parse("2000-01-01 1 expert\n2000-02-29 09 medium\n9999-12-31 9 easy\n")
  expect plan.gap is none and plan.requests.map(request => request.size) == [1, 9, 9]
  expect parse("gap 1").gap == 1 and parse("gap 9999").gap == 9999
  expect parse("").requests.is_empty()
}

test "a line may name a seed, with any number of leading zeros" {
  (field, seed) = each(
    ("0", 0),
    ("007", 7),
    ("9223372036854775807", Int.max_value()),
    ("00000000000000000000009223372036854775807", Int.max_value()),
  )

  plan = parse("2027-01-11 4 easy\n2027-01-12 5 hard\t{field} \r\n2027-01-13 4 easy")
  expect plan.requests.map(request => request.seed) == [none, NamedSeed(seed), none]
}

test "a wrong line is named, counting every line" {
  (line, problem) = each(
    ("2027-01-11 4", Problem.bad_fields),
    ("2027-01-11 4 easy # Monday", :bad_seed),
    ("2027-01-11\u{c}4 easy", :bad_fields),
    ("2027-01-11\r4 easy", :bad_fields),
    ("2027-01-11\u{a0}4 easy", :bad_fields),
    ("Gap 3", :bad_fields),
    ("1999-12-31 4 easy", :bad_date),
    ("2027-02-29 4 easy", :bad_date),
    ("2100-02-29 4 easy", :bad_date),
    ("2027-1-11 4 easy", :bad_date),
    ("20270111 4 easy", :bad_date),
    ("2027-01-11 0 easy", :bad_size),
    ("2027-01-11 10 easy", :bad_size),
    ("2027-01-11 +4 easy", :bad_size),
    ("2027-01-11 18446744073709551620 easy", :bad_size),
    ("2027-01-11 4 Easy", :bad_difficulty),
    ("2027-01-11 4 easy -5", :bad_seed),
    ("2027-01-11 4 easy -0", :bad_seed),
    ("2027-01-11 4 easy +5", :bad_seed),
    ("2027-01-11 4 easy 4_711", :bad_seed),
    ("2027-01-11 4 easy 0x10", :bad_seed),
    ("2027-01-11 4 easy \u{ff15}", :bad_seed),
    ("2027-01-11 4 easy #5", :bad_seed),
    ("2027-01-11 4 easy 9223372036854775808", :bad_seed),
    ("2027-01-11 4 easy 18446744073709551620", :bad_seed),
    ("2027-01-11 4 easy 1 2", :bad_seed),
    ("2027-01-11 4 easy 1 # Monday", :bad_seed),
    ("gap", :bad_gap),
    ("gap 0", :bad_gap),
    ("gap 10000", :bad_gap),
    ("gap -1", :bad_gap),
    ("gap 3 days", :bad_gap),
  )

  expect parse("# Week 2\n\n{line}\nalso wrong\n") fails WrongLine { number: 3, problem }
}

test "each date is later than the one before" {
  date = each("2027-01-12", "2027-01-11", "2026-12-31")
  expect parse("2027-01-10 4 easy\n2027-01-12 4 easy\n{date} 5 hard") fails WrongLine {
    number: 3,
    problem: :out_of_order,
  }
}

test "a gap comes once, before any issue" {
  first = each("gap 3", "2027-01-11 4 easy")
  expect parse("{first}\ngap 3") fails WrongLine { number: 2, problem: :misplaced_gap }
}

test "a plan reads back as it was written" (gap: Gap?, requests: List<Request>) {
  var rising = requests.sorted_by(request => request.date)
  rising.dedup_by(request => request.date)
  var text = if gap is some(days) { "gap {days}\n" } else { "" }
  for request in rising {
    seed = if request.seed is some(named) { " {named}" } else { "" }
    text.add("{request.date} {request.size} {request.difficulty}{seed}\n")
  }

  expect parse(text) == Plan { gap, requests: rising }
}
