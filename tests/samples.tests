// What the tests of the public functions share.

import smallweights { Block, Fraction }
import ./model { Ratio }

// Small weights tie, repeat and can be met exactly. Huge ones need more than 128 bits to compare.
pub type Tiny = Int where 0 <= it <= 6
pub type Huge = Int where 1 << 56 <= it < 1 << 61
pub type Weight = tiny(Tiny) | medium(u8) | huge(Huge)

// Few enough members for the model to try every table.
pub type Members = List<Weight> where it.size <= 4

pub fn weights_of(members: Members) -> List<Int> {
  members.map(weight => match weight {
    :tiny(n) => Int(n)
    :medium(n) => Int(n)
    :huge(n) => Int(n)
  })
}

pub fn ratio_of(fraction: Fraction) -> Ratio {
  Ratio { top: fraction.numerator, bottom: fraction.denominator }
}

pub fn expect_true_block(precise: [Int], block: Block) {
  expect model.keeps_members(precise, block.weights)
  expect block.entries == block.weights.sum()
  expect ratio_of(block.overload).equals(model.overload(precise, block.weights))
  expect block.overload == Fraction(block.overload.numerator, block.overload.denominator)
}
