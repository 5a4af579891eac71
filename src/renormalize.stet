// Turns the maps' raw values for one score vector into probabilities that add up to exactly one.
import ./millionths { Millionths, one }

// A class's part of 1,000,000, rounded down. If every raw entry is 0, the classes are equal.
pub spec fn rounded_down(raw: [Millionths], class: Int) -> Int {
  if class < 0 or class >= raw.size { return 0 }
  if raw.sum() == 0 { 1_000_000 / raw.size } else { raw[class] * 1_000_000 / raw.sum() }
}

pub fn renormalize(raw: [Millionths]) -> List<Millionths> {
  require not raw.is_empty()
  claim result.size == raw.size and result.sum() == 1_000_000
  claim every class in 0..raw.size { 0 <= result[class] - rounded_down(raw, class) <= 1 }

  // The remainder goes to the largest raw entries first, and on a tie to the lower class.
  claim every a in 0..raw.size {
    every b in 0..raw.size {
      if (raw[a] > raw[b] or (raw[a] == raw[b] and a < b)) and result[b] > rounded_down(raw, b) {
        result[a] > rounded_down(raw, a)
      }
    }
  }

  // Rounding never puts a less likely class ahead of a likelier one.
  claim every a in 0..raw.size {
    every b in 0..raw.size {
      if raw[a] > raw[b] { result[a] >= result[b] }
    }
  }

  // Nor does it give a chance to a class that has none.
  claim every class in 0..raw.size {
    if raw[class] == 0 and raw.sum() > 0 { result[class] == 0 }
  }

  var shares = shares_rounded_down(raw)
  remainder = one - shares.sum()
  order = largest_first(raw)
  spec floors = shares
  for turn in 0..remainder {
    invariant shares.size == raw.size and shares.sum() == floors.sum() + turn
    invariant every k in 0..order.size { shares[order[k]] == floors[order[k]] + Int(k < turn) }

    shares[order[turn]] += 1
  }

  shares
}

fn shares_rounded_down(raw: [Millionths]) -> List<Millionths> {
  require not raw.is_empty()
  claim result.size == raw.size and 0 <= 1_000_000 - result.sum() < raw.size
  claim every class in 0..raw.size { result[class] == rounded_down(raw, class) }
  claim if raw.sum() > 0 { 1_000_000 - result.sum() <= raw.count(entry => entry > 0) }

  total: Int = raw.sum()
  if total == 0 { return List<Millionths>.filled(raw.size, one / raw.size) }

  var shares = List<Millionths>()
  for at, entry in raw {
    invariant shares.size == at
      and every class in 0..at { shares[class] == rounded_down(raw, class) }
    invariant 0
      <= raw[..at].sum() * one - shares.sum() * total
      <= raw[..at].count(it => it > 0) * (total - 1)

    shares.push(entry * one / total)
  }

  shares
}

// Returns the classes in the order that they get the remainder.
fn largest_first(raw: [Millionths]) -> List<Int> {
  claim result.size == raw.size and every class in result { 0 <= class < raw.size }
  claim every class in 0..raw.size { result.has(class) }
  claim every k in 0..result.size {
    if raw[result[k]] == 0 { raw.count(entry => entry > 0) <= k }
  }

  claim every j in 0..result.size {
    every i in 0..j {
      raw[result[i]] > raw[result[j]]
        or (raw[result[i]] == raw[result[j]] and result[i] < result[j])
    }
  }

  var order = List<Int>.filled_by(raw.size, class => class)
  order.sort_by_int(class => -raw[class])  // The sort is stable, so ties stay in order of class.
  prove every k in 0..order.size {
    if raw[order[k]] == 0 { order[k..].count(class => raw[class] > 0) == 0 }
  }

  order
}
