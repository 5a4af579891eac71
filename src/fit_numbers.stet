// Which of a model's fits are kept, and which is in use. They're numbered from 1 as they finish.
import server/store

const newest_kept = 10

pub type FitNumbers {
  pub readonly latest: Size,  // 0 before the first fit
}

pub FitNumbers is store.Row

pub fn FitNumbers.new(latest: Size = 0) -> FitNumbers { FitNumbers { latest } }

// The fit that answers a request that names none.
pub fn FitNumbers.in_use(self) -> Int? {
  if @latest == 0 { none } else { @latest }
}

pub fn FitNumbers.keeps(self, number: Int) -> Bool { @oldest_new() <= number <= @latest }

fn FitNumbers.oldest_new(self) -> Int { max(@latest - newest_kept + 1, 1) }

// Oldest first.
pub fn FitNumbers.kept(self) -> List<Int> {
  var numbers = List<Int>()
  for number in @oldest_new()..=@latest { numbers.push(number) }
  numbers
}

// Numbers a fit that has just finished.
pub fn FitNumbers.add(edit self) { @latest += 1 }
