// Which of a model's fits are kept, and which is in use. They're numbered from 1 as they finish.
import server/store

const newest_kept = 10
const pins_kept = 10

type Pins = List<Int> where it.size <= pins_kept

pub type FitNumbers {
  pub readonly latest: Size,             // 0 before the first fit
  pub readonly pins: Pins = [],          // the fits that were pinned most recently, in that order
  pub readonly is_pinned: Bool = false,  // whether the last of those still is
}
  claim if @is_pinned { not @pins.is_empty() }
  claim every pin in @pins { 1 <= pin <= @latest }

pub FitNumbers is store.Row

pub fn FitNumbers.new(latest: Size = 0) -> FitNumbers { FitNumbers { latest } }

// The fit that answers a request that names none.
pub fn FitNumbers.in_use(self) -> Int? {
  claim (result is none) == (@latest == 0)
  claim if result is some(number) { @keeps(number) and (@is_pinned or number == @latest) }

  if @is_pinned { @pins.last() } else if @latest == 0 { none } else { @latest }
}

pub fn FitNumbers.keeps(self, number: Int) -> Bool {
  claim result == (1 <= number <= @latest and (number > @latest - 10 or @pins.has(number)))

  @oldest_new() <= number <= @latest or @pins.has(number)
}

// The first of the ten newest.
pub fn FitNumbers.oldest_new(self) -> Int { max(@latest - newest_kept + 1, 1) }

// Oldest first.
pub fn FitNumbers.kept(self) -> List<Int> {
  claim every number: Int { result.has(number) == @keeps(number) }

  var numbers = @pins.filter(pin => pin < @oldest_new()).sorted()
  for number in @oldest_new()..=@latest { numbers.push(number) }
  numbers
}

// Numbers a fit that has just finished.
pub fn FitNumbers.add(edit self) {
  claim @latest == old @latest + 1 and identical(@pins, old @pins) and @is_pinned == old @is_pinned
  claim if @is_pinned { @in_use() == (old self).in_use() }
  claim revives_none(old self, self)

  @latest += 1
}

// Returns false if that fit isn't kept.
pub fn FitNumbers.pin(edit self, number: Int) -> Bool {
  claim result == (old self).keeps(number) and @latest == old @latest
  claim if result { @is_pinned and @in_use() == number } else { self == old self }
  claim revives_none(old self, self)

  // It becomes the most recent pin. Only an eleventh pushes one out, and that's the oldest.
  claim if result {
    @pins
      == if (old @pins).has(number) {
        (old @pins).filter(pin => pin != number) + [number]
      } else {
        (old @pins).last_items(9) + [number]
      }
  }

  if not @keeps(number) { return false }
  others = @pins.filter(pin => pin != number)
  @pins = others.last_items(pins_kept - 1) + [number]
  @is_pinned = true
  true
}

pub fn FitNumbers.unpin(edit self) {
  claim not @is_pinned and @latest == old @latest and @pins == old @pins

  @is_pinned = false
}

// A fit that was dropped is never kept again.
pub spec fn revives_none(was: FitNumbers, now: FitNumbers) -> Bool {
  every number: Int {
    if now.keeps(number) { was.keeps(number) or number > was.latest }
  }
}
