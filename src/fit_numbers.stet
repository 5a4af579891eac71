// Which of a model's fits are kept, and which is in use. They're numbered from 1 as they finish.
import server/store

const newest_kept = 10
const pins_kept = 10

type Pins = List<Int> where it.size <= pins_kept

pub type FitNumbers {
  pub readonly latest: Size,             // 0 before the first fit
  pub readonly pins: Pins = [],          // the fits that were pinned most recently, in that order
  pub readonly is_pinned: Bool = false,  // whether the last of those still is
}
  claim if @is_pinned { not @pins.is_empty() }
  claim every pin in @pins {
    1 <= pin <= @latest and @pins.count(other => other == pin) == 1
  }

pub FitNumbers is store.Row

pub fn FitNumbers.new(latest: Size = 0) -> FitNumbers { FitNumbers { latest } }

// The fit that answers a request that names none.
pub fn FitNumbers.in_use(self) -> Int? {
  if @is_pinned { @pins.last() } else if @latest == 0 { none } else { @latest }
}

pub fn FitNumbers.keeps(self, number: Int) -> Bool {
  @oldest_new() <= number <= @latest or @pins.has(number)
}

fn FitNumbers.oldest_new(self) -> Int { max(@latest - newest_kept + 1, 1) }

// Oldest first.
pub fn FitNumbers.kept(self) -> List<Int> {
  var numbers = @pins.filter(pin => pin < @oldest_new()).sorted()
  for number in @oldest_new()..=@latest { numbers.push(number) }
  numbers
}

// Numbers a fit that has just finished.
pub fn FitNumbers.add(edit self) { @latest += 1 }

// Returns false if that fit isn't kept.
pub fn FitNumbers.pin(edit self, number: Int) -> Bool {
  if not @keeps(number) { return false }
  others = @pins.filter(pin => pin != number)
  @pins = others.last_items(pins_kept - 1) + [number]
  @is_pinned = true
  true
}

pub fn FitNumbers.unpin(edit self) { @is_pinned = false }
