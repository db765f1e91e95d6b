import ./difficulty { Difficulty }
import ./plain/page as plain_page
import ./puzzle { GridSize }
import ./setter

type SmallSize = Int where 1 <= it <= 6

fn printed(size: GridSize, wanted: Difficulty, seed: Int) -> Text? {
  render(try setter.set_puzzle(size, wanted, seed), seed)
}

test "the page is the plain version's" (size: SmallSize, wanted: Difficulty, seed: Int) {
  set_time_limit(120s)
  expect printed(size, wanted, seed) == plain_page.printed(size, wanted, seed)
}

test "and at the large sizes" {
  set_time_limit(120s)
  (size, wanted) = each((7, Difficulty.expert), (7, :easy), (8, :hard), (9, :medium))
  expect printed(size, wanted, 15) == plain_page.printed(size, wanted, 15)
}
