// Makes arrays from functions, mostly for tables that are built with the program.

pub inline fn tabulate<T: Plain, n>(item: fn(Int) -> T) -> [T; n] {
  var table = [item(0); n]
  for index in 1..n { table[index] = item(index) }
  table
}

test "each item is made from its index" {
  squares: [Int; 4] = tabulate(index => index * index)
  expect squares == [0, 1, 4, 9]
}
