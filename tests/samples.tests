// What the tests of the public functions share.

import smallweights { Block, Fraction, Plan }
import ./model { Ratio }

// Small weights tie, repeat and can be met exactly. Huge ones need more than 128 bits to compare.
pub type Tiny = Int where 0 <= it <= 6
pub type Huge = Int where 1 << 56 <= it < 1 << 61
pub type Weight = tiny(Tiny) | medium(u8) | huge(Huge)

// Few enough members for the model to try every table.
pub type Members = List<Weight> where it.size <= 4

// Few enough entries for the model to try every table.
pub type Budget = Int where 0 <= it <= 18

// A tolerance, in hundredths.
pub type Percent = Int where 100 <= it <= 200

// From a cap that's too small for most groups, to one that a model's budget seldom reaches.
pub type Cap = Int where 1 <= it <= 12

pub fn weights_of(members: Members) -> List<Int> {
  members.map(weight => match weight {
    :tiny(n) => Int(n)
    :medium(n) => Int(n)
    :huge(n) => Int(n)
  })
}

pub fn ratio_of(fraction: Fraction) -> Ratio {
  Ratio { top: fraction.numerator, bottom: fraction.denominator }
}

pub fn expect_true_block(precise: [Int], block: Block) {
  expect model.keeps_members(precise, block.weights)
  expect block.entries == block.weights.sum()
  expect ratio_of(block.overload).equals(model.overload(precise, block.weights))
  expect block.overload == Fraction(block.overload.numerator, block.overload.denominator)
}

// A copy is the group before it, with its weights doubled if they're small enough.
pub type Draft = fresh(Members) | copied
pub type Drafts = List<Draft> where it.size <= 4

pub fn groups_of(drafts: Drafts) -> List<List<Int>> {
  var groups = List<List<Int>>()
  for draft in drafts {
    match draft {
      :fresh(members) => groups.push(weights_of(members))
      :copied => if groups.last() is some(last) {
        factor = if last.sum() < 1 << 56 { 2 } else { 1 }
        groups.push(last.map(weight => weight * factor))
      }
    }
  }

  groups
}

// Most of these groups may share. Each is near one of the shapes, and some have a member down.
pub type Nearby { shape: Tiny, nudges: (Tiny, Tiny, Tiny), down: Tiny }

pub type Crowd { shapes: [(Weight, Weight, Weight); 2], groups: List<Nearby> }
  where groups.size <= 6

pub fn crowd_of(crowd: Crowd) -> List<List<Int>> {
  crowd.groups.map(near => {
    (a, b, c) = crowd.shapes[near.shape % 2]
    shape = weights_of([a, b, c])
    nudges = [near.nudges.0, near.nudges.1, near.nudges.2]
    List.filled_by(3, member => {
      if near.down == member + 5 { 0 } else { shape[member] + nudges[member] }
    })
  })
}

// A few groups that may all share, since each has three positive weights and then a zero.
pub type Triples = List<(Weight, Weight, Weight)> where 1 <= it.size <= 3

pub fn triples_of(triples: Triples) -> List<List<Int>> {
  triples.map(((a, b, c)) => weights_of([a, b, c]).map(weight => weight + 1) + [0])
}

// The plan's numbers are those of its weights, and just the identical groups share a block.
pub fn expect_true_plan(groups: [List<Int>], plan: Plan) {
  var worst = Ratio { top: 1, bottom: 1 }
  for i, precise in groups {
    block = plan.blocks[plan.block_of(i)]
    expect_true_block(precise, block)
    expect plan.weights(i) == block.weights and plan.overload_of(i) == block.overload
    if worst.is_below(ratio_of(block.overload)) { worst = ratio_of(block.overload) }
    for j in 0..i {
      expect (plan.block_of(i) == plan.block_of(j)) == model.is_identical(precise, groups[j])
    }
  }

  expect plan.group_count() == groups.size
  expect plan.blocks.size == model.kinds(groups).size
  expect plan.entries == plan.blocks.sum(block => block.entries)
  expect ratio_of(plan.overload).equals(worst)
  expect plan.overload == Fraction(plan.overload.numerator, plan.overload.denominator)
}

// The same for a pooled plan, whose blocks are all used, in order, and no two of them alike.
pub fn expect_true_pooled_plan(groups: [List<Int>], plan: Plan) {
  var users = List<List<List<Int>>>()
  for i, precise in groups {
    expect plan.block_of(i) <= users.size
    if plan.block_of(i) == users.size { users.push([]) }
    users[plan.block_of(i)].push(precise)
    expect plan.weights(i) == plan.blocks[plan.block_of(i)].weights
    expect model.keeps_members(precise, plan.weights(i))
    expect plan.overload_of(i) == fraction_of(model.overload(precise, plan.weights(i)))
    for j in 0..i {
      if model.is_identical(precise, groups[j]) { expect plan.block_of(i) == plan.block_of(j) }
    }
  }

  expect plan.group_count() == groups.size and plan.blocks.size == users.size
  var worst = Ratio { top: 1, bottom: 1 }
  for at, block in plan.blocks {
    expect block.entries == block.weights.sum()
    expect block.overload == fraction_of(model.worst_overload(users[at], block.weights))
    expect not plan.blocks[..at].any(other => model.is_identical(block.weights, other.weights))
    if worst.is_below(ratio_of(block.overload)) { worst = ratio_of(block.overload) }
  }

  expect plan.entries == plan.blocks.sum(block => block.entries)
  expect plan.overload == fraction_of(worst)
}

fn fraction_of(ratio: Ratio) -> Fraction { Fraction(ratio.top, ratio.bottom) }

// A plan's blocks, the block that each group uses, and each group's overload.
pub fn summary(plan: Plan) -> Text {
  used = List.filled_by(plan.group_count(), group => plan.block_of(group))
  overloads = List.filled_by(plan.group_count(), group => "{plan.overload_of(group)}")
  "{plan.blocks.map(block => block.weights)} {used} {overloads.join(" ")}"
}

pub fn points_of(plan: Plan) -> Text {
  plan.trade_off().map(point => "{point.entries}: {point.overload}").join(", ")
}
