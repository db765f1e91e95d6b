// Goes through a set that's held as a mask.

// With a plain Int in place of this range, the solver for size 9 was about 4% slower.
pub type BitPosition = Int where 0 <= it < 64

pub type Ones { left: u64 }

// Gives the position of each bit that's set, from the lowest up.
pub inline fn ones(mask: u64) -> Ones { Ones { left: mask } }

pub Ones is Iterator {
  inline fn next(edit self) -> BitPosition? {
    if @left == 0 { return none }
    position = @left.trailing_zeros()
    @left &= @left - 1
    position
  }
}

expect ones(0).list() == []
expect ones(0x8000_0000_0000_0025).list() == [0, 2, 5, 63]
