import ./difficulty { Difficulty }
import ./entry { write_up }
import ./plain/catalog { Catalog }
import ./plain/narration as plain_narration
import ./plain/page as plain_page
import ./puzzle { Grid, GridSize, Puzzle }
import ./reader
import ./setter

type SmallSize = Int where 1 <= it <= 6

fn printed(size: GridSize, wanted: Difficulty, seed: Int) -> Text? {
  render(try setter.set_puzzle(size, wanted, seed), seed)
}

test "a page of size 1 to 6 is the same as in the plain version" (
  size: SmallSize,
  wanted: Difficulty,
  seed: Int,
) {
  set_time_limit(120s)
  expect printed(size, wanted, seed) == plain_page.printed(size, wanted, seed)
}

test "a page of size 7 to 9 is the same as in the plain version" {
  set_time_limit(120s)
  (size, wanted) = each((7, Difficulty.expert), (7, :easy), (8, :hard), (9, :medium))
  expect printed(size, wanted, 15) == plain_page.printed(size, wanted, 15)
}

// One of this puzzle's dead ends quotes more marks than a row has room for.
test "a reader can follow a page with a very long list of marks" {
  solution: Grid = [
    [2, 3, 5, 4, 8, 9, 1, 6, 7],
    [5, 4, 9, 2, 7, 3, 6, 1, 8],
    [1, 6, 7, 3, 4, 8, 9, 2, 5],
    [3, 1, 2, 8, 9, 4, 7, 5, 6],
    [8, 5, 4, 6, 2, 1, 3, 7, 9],
    [9, 8, 1, 7, 6, 5, 2, 4, 3],
    [7, 9, 6, 1, 3, 2, 5, 8, 4],
    [6, 2, 8, 9, 5, 7, 4, 3, 1],
    [4, 7, 3, 5, 1, 6, 8, 9, 2],
  ]

  all = puzzle.all_hints(solution)
  clues: List<Int> = [0, 1, 2, 3, 4, 6, 7, 8, 11, 14, 15, 16, 18, 19, 21, 23, 24, 27, 31, 35]
  givens: List<Int> = [42, 43, 58, 76, 80, 81, 92, 96, 110, 111]
  shown = Puzzle { size: 9, hints: (clues + givens).map(number => all[number]) }
  entry = write_up(shown, solution)
  page = render(entry, 0)
  reader.check_page(page)
  expect page.contains("|2346789|1234579|\n       1234567.\n")
  expect page.ends_with(plain_narration.narrate(Catalog(9), shown, entry.explanation))
}
