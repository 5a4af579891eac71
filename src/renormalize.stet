// Turns the maps' raw values for one score vector into probabilities that add up to exactly one.
import ./millionths { Millionths, one }

// A class's floor, and its part of what the floors leave of 1,000,000, rounded down. If every raw
// entry is 0, the classes are equal.
pub spec fn rounded_down(raw: [Millionths], floor: Int, class: Int) -> Int {
  if class < 0 or class >= raw.size { return 0 }
  left = 1_000_000 - floor * raw.size
  floor + if raw.sum() == 0 { left / raw.size } else { raw[class] * left / raw.sum() }
}

pub fn renormalize(raw: [Millionths], floor: Millionths) -> List<Millionths> {
  require not raw.is_empty(), floor * raw.size <= one
  claim result.size == raw.size and result.sum() == 1_000_000
  claim every probability in result { probability >= floor }
  claim every class in 0..raw.size { 0 <= result[class] - rounded_down(raw, floor, class) <= 1 }

  // The remainder goes to the largest raw entries first, and on a tie to the lower class.
  claim every a in 0..raw.size {
    every b in 0..raw.size {
      if (raw[a] > raw[b] or (raw[a] == raw[b] and a < b))
          and result[b] > rounded_down(raw, floor, b) {
        result[a] > rounded_down(raw, floor, a)
      }
    }
  }

  // Neither the floor nor rounding ever puts a less likely class ahead of a likelier one.
  claim every a in 0..raw.size {
    every b in 0..raw.size {
      if raw[a] > raw[b] { result[a] >= result[b] }
    }
  }

  // A class that has no chance gets just the floor.
  claim every class in 0..raw.size {
    if raw[class] == 0 and raw.sum() > 0 { result[class] == floor }
  }

  prove every a in 0..raw.size {
    every b in 0..raw.size {
      if raw[a] > raw[b] { rounded_down(raw, floor, a) >= rounded_down(raw, floor, b) }
    }
  }

  var shares = shares_rounded_down(raw, floor)
  remainder = one - shares.sum()
  order = largest_first(raw)
  spec rounded = shares
  for turn in 0..remainder {
    invariant shares.size == raw.size and shares.sum() == rounded.sum() + turn
    invariant every k in 0..order.size { shares[order[k]] == rounded[order[k]] + Int(k < turn) }

    shares[order[turn]] += 1
  }

  shares
}

fn shares_rounded_down(raw: [Millionths], floor: Millionths) -> List<Millionths> {
  require not raw.is_empty(), floor * raw.size <= one
  claim result.size == raw.size and 0 <= 1_000_000 - result.sum() < raw.size
  claim every class in 0..raw.size { result[class] == rounded_down(raw, floor, class) }
  claim if raw.sum() > 0 { 1_000_000 - result.sum() <= raw.count(entry => entry > 0) }

  total: Int = raw.sum()
  left = one - floor * raw.size
  if total == 0 {
    return List<Millionths>.filled(raw.size, floor + left / raw.size)
  }

  var shares = List<Millionths>()
  for at, entry in raw {
    invariant shares.size == at
      and every class in 0..at { shares[class] == rounded_down(raw, floor, class) }
    invariant 0
      <= raw[..at].sum() * left - (shares.sum() - floor * at) * total
      <= raw[..at].count(it => it > 0) * (total - 1)

    shares.push(floor + entry * left / total)
  }

  shares
}

// Returns the classes in the order that they get the remainder.
fn largest_first(raw: [Millionths]) -> List<Int> {
  claim result.size == raw.size and every class in result { 0 <= class < raw.size }
  claim every class in 0..raw.size { result.has(class) }
  claim every k in 0..result.size {
    if raw[result[k]] == 0 { raw.count(entry => entry > 0) <= k }
  }

  claim every j in 0..result.size {
    every i in 0..j {
      raw[result[i]] > raw[result[j]]
        or (raw[result[i]] == raw[result[j]] and result[i] < result[j])
    }
  }

  var order = List<Int>.filled_by(raw.size, class => class)
  order.sort_by_int(class => -raw[class])  // The sort is stable, so ties stay in order of class.
  prove every k in 0..order.size {
    if raw[order[k]] == 0 { order[k..].count(class => raw[class] > 0) == 0 }
  }

  order
}
