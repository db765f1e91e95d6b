// Works through a sheet's waiting lines in passes: the rows, then the columns, and so on.
//
// Narrowing a line only changes those that cross it. So the lines of a pass don't disturb each
// other, and a line of the next pass is read once for all the changes that they make to it.
import ./bits { Ones }
import ./sheet

// Both fields are masks, with a bit for each slot.
pub type Sweep { pub readonly waiting: u32, next_pass: u32 = sheet.rows }

pub inline fn Sweep.new(lines: u32) -> Sweep { Sweep { waiting: lines } }
pub inline fn Sweep.add(edit self, lines: u32) { @waiting |= lines }
pub inline fn Sweep.is_done(self) -> Bool { @waiting == 0 }

// Returns the slots of the next pass, which then stop waiting.
pub inline fn Sweep.take_pass(edit self) -> Ones {
  taken = @waiting & @next_pass
  @waiting ^= taken
  @next_pass = ~@next_pass  // The slots that aren't rows are columns.
  bits.ones(taken)
}

test "a sweep takes the waiting rows and the waiting columns in turn" {
  var sweep = Sweep(0b000_000_010_100_000_001)
  expect sweep.take_pass().list() == [0, 8]
  sweep.add(0b100_000_000_000_000_100)
  expect sweep.take_pass().list() == [10, 17] and not sweep.is_done()
  expect sweep.take_pass().list() == [2] and sweep.is_done()
}
