import ./difficulty { Difficulty }
import ./entry { write_up }
import ./plain/catalog { Catalog }
import ./plain/narration as plain_narration
import ./plain/page as plain_page
import ./puzzle { Grid, GridSize }
import ./reader
import ./samples { SizeBetween, puzzle_of }
import ./setter

fn printed(size: GridSize, wanted: Difficulty, seed: Int) -> Text? {
  render(try setter.set_puzzle(size, wanted, seed), seed)
}

test "a page of size 1 to 6 is the same as in the plain version" (
  size: SizeBetween<1, 6>,
  wanted: Difficulty,
  seed: Int,
) {
  set_time_limit(120s)
  expect printed(size, wanted, seed) == plain_page.printed(size, wanted, seed)
}

test "a page of size 7 to 9 is the same as in the plain version" {
  set_time_limit(120s)
  (size, wanted) = each((7, Difficulty.expert), (7, :easy), (8, :hard), (9, :medium))
  expect printed(size, wanted, 15) == plain_page.printed(size, wanted, 15)
}

// One of this puzzle's dead ends quotes more marks than a row has room for.
test "a reader can follow a page with a very long list of marks" {
  solution: Grid = [
    [2, 3, 5, 4, 8, 9, 1, 6, 7],
    [5, 4, 9, 2, 7, 3, 6, 1, 8],
    [1, 6, 7, 3, 4, 8, 9, 2, 5],
    [3, 1, 2, 8, 9, 4, 7, 5, 6],
    [8, 5, 4, 6, 2, 1, 3, 7, 9],
    [9, 8, 1, 7, 6, 5, 2, 4, 3],
    [7, 9, 6, 1, 3, 2, 5, 8, 4],
    [6, 2, 8, 9, 5, 7, 4, 3, 1],
    [4, 7, 3, 5, 1, 6, 8, 9, 2],
  ]

  shown = puzzle_of([
    "    4 . . 3 . . . . .    ",
    "5 | . . . . . . 1 6 . | 2",
    "2 | . . . . . . . . . | 2",
    "5 | . . . . 4 . . . . | .",
    "3 | . . . . . . . . . | 3",
    "2 | . . . . 2 . . . 9 | .",
    ". | 9 . . . . . . . . | 7",
    ". | . . 6 . . . 5 . . | .",
    "3 | . . . . . . . . . | 5",
    "4 | . . 3 5 . . . . . | .",
    "    4 2 3 . 4 . 2 . 3    ",
  ])

  entry = write_up(shown, solution)
  page = render(entry, 0)
  reader.check_page(page)
  expect page.contains("|2346789|1234579|\n       1234567.\n")
  expect page.ends_with(plain_narration.narrate(Catalog(9), shown, entry.explanation))
}
