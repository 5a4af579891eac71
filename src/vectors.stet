// Score vectors as clients send them.
import error
import server/http
import ./score { Score }

pub type Number = F64 where it.is_finite()

const max_scores_per_request = 250_000

// For the routes that take vectors.
pub const large_body = http.Options { max_body: 12 << 20 }

// Refuses a request that has too many vectors for a model of this many classes.
pub fn check_count(vector_count: Int, class_count: Int) {
  if vector_count * class_count > max_scores_per_request {
    fail error.new(413, "a request may have at most 250,000 scores", code: "too_many_scores")
  }
}

// Returns the scores of the request's vector number `at`.
pub fn read(numbers: [Number], at: Int, class_count: Int) -> List<Score> {
  claim fails == (numbers.size != class_count)
  claim if succeeds {
    result.size == numbers.size
      and every class, number in numbers { result[class] == score.from_number(number) }
  }

  if numbers.size != class_count {
    fail error.bad_request(
      "vector {at} needs {class_count} scores, and has {numbers.size}",
      code: "wrong_size",
    )
  }

  numbers.map(number => score.from_number(number))
}
