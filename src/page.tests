import ./difficulty { Difficulty }
import ./entry { write_up }
import ./plain/catalog { Catalog }
import ./plain/narration as plain_narration
import ./plain/page as plain_page
import ./puzzle { Grid, GridSize, Puzzle }
import ./reader
import ./setter

type SmallSize = Int where 1 <= it <= 6

fn printed(size: GridSize, wanted: Difficulty, seed: Int) -> Text? {
  render(try setter.set_puzzle(size, wanted, seed), seed)
}

test "the page is the plain version's" (size: SmallSize, wanted: Difficulty, seed: Int) {
  set_time_limit(120s)
  expect printed(size, wanted, seed) == plain_page.printed(size, wanted, seed)
}

test "and at the large sizes" {
  set_time_limit(120s)
  (size, wanted) = each((7, Difficulty.expert), (7, :easy), (8, :hard), (9, :medium))
  expect printed(size, wanted, 15) == plain_page.printed(size, wanted, 15)
}

// One of this puzzle's dead ends quotes more marks than a row has room for.
test "a reader can follow a page with a very long list of marks" {
  solution: Grid = [
    [9, 3, 5, 8, 2, 7, 6, 1, 4],
    [7, 4, 6, 3, 5, 1, 2, 8, 9],
    [8, 2, 3, 6, 4, 9, 7, 5, 1],
    [3, 6, 7, 4, 1, 8, 5, 9, 2],
    [6, 5, 4, 1, 3, 2, 9, 7, 8],
    [2, 9, 1, 5, 7, 4, 8, 3, 6],
    [5, 1, 9, 7, 8, 6, 4, 2, 3],
    [1, 8, 2, 9, 6, 5, 3, 4, 7],
    [4, 7, 8, 2, 9, 3, 1, 6, 5],
  ]

  all = puzzle.all_hints(solution)
  clues: List<Int> = [1, 2, 4, 5, 6, 8, 12, 13, 15, 17, 19, 20, 22, 23, 26, 29, 30, 31, 33, 35]
  givens: List<Int> = [40, 56, 61, 83, 88, 101, 111]
  shown = Puzzle { size: 9, hints: (clues + givens).map(number => all[number]) }
  entry = write_up(shown, solution)
  page = render(entry, 0)
  reader.check_page(page)
  expect page.contains("|123456789|1246789|\n       123456789.\n")
  expect page.ends_with(plain_narration.narrate(Catalog(9), shown, entry.explanation))
}
