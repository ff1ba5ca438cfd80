// Scores branches for a key. Changing any number here would move every user's data.
//
// Think of a race from the root to the devices. Each child of a branch draws a time from a hash of
// its id and the key, exponentially distributed at a rate equal to its weight. The child with the
// lowest draw is reached at the same time as its parent, and the others as much later as their
// draws are higher. A key prefers the devices that are reached first.
//
// The exponential distribution is memoryless, so the order has the same odds as weighted rendezvous
// hashing over all of the devices at once. But no branch is reached before its parent, so a search
// can find the first few devices without scoring the rest. It's all done in integers, so that every
// machine gets the same order.

import splitmix
import xxh
import ./favorites
import ./layout { Branch, Layout }

// Logarithms are in fixed point, with 32 bits after the point.
const one = 1 << 32

type Logarithm = Int where 0 <= it <= one

// Holds log2(1 + step / 256) for each step from 0 to 256.
const logarithms: List<Logarithm> = List.filled_by(257, step => exact_log2(one + (step << 24)))

pub fn hash_key(key: [u8]) -> u64 { xxh.xxh64(key, 0) }

// Returns when the race reaches a branch.
internal fn arrival(layout: Layout, branch: Size, key: u64) -> i128 {
  proved require branch < layout.branches.size
  claim result == favorites.time(layout, key, branch)

  proof favorites.time_has_a_limit(layout, key, branch)
  var time: i128 = 0, at = branch
  for done in 0..layout.branches[branch].depth {
    invariant at < layout.branches.size
      and layout.branches[at].depth + done == layout.branches[branch].depth
    invariant time + favorites.time(layout, key, at) == favorites.time(layout, key, branch)

    parent = layout.branches[at].parent
    time += delays(layout.children(parent), key)[at - layout.branches[parent].first_child]
    at = parent
  }

  time
}

// Returns how much later than their parent each of these siblings is reached.
pub fn delays(siblings: [Branch], key: u64) -> List<i128> {
  claim never panics
  claim result.size == siblings.size and every delay in result { delay >= 0 }
  claim every at, delay in result { delay <= siblings[at].pace << 39 }
  claim if siblings.size == 1 { result[0] == 0 }

  var times = siblings.map(branch => draw(branch, key))
  lowest = times.min() else return times
  for edit time in times { time -= lowest }
  times
}

fn draw(branch: Branch, key: u64) -> i128 {
  claim 0 <= result <= branch.pace << 39

  i128(minus_log2(splitmix.mix(key ^ branch.id))) * i128(branch.pace)
}

// Takes the hash as a fraction between 0 and 1, and interpolates in the table.
fn minus_log2(hash: u64) -> Int {
  claim 0 <= result <= 1 << 39

  odd = hash | 1  // Zero has no logarithm.
  zeros = odd.leading_zeros()
  fraction = Int(((odd <<% zeros) >> 31) & 0xffff_ffff)
  step = fraction >> 24
  rise = (logarithms[step + 1] - logarithms[step]) * (fraction & 0xff_ffff)
  (zeros + 1) * one - logarithms[step] - (rise >> 24)
}

// Finds the logarithm of a number from 1 to 2 a bit at a time, as squaring doubles it.
fn exact_log2(number: Int) -> Int {
  require one <= number <= 2 * one

  if number == 2 * one { return one }

  var rest = i128(number), bits = 0
  for done in 0..32 {
    invariant 0 <= rest < 2 * one and 0 <= bits < 1 << done

    rest = rest * rest / one
    bits *= 2
    if rest >= 2 * one {
      rest /= 2
      bits += 1
    }
  }

  bits
}
