// Inputs that several tests share.
import vectors { vec2 }
import ./book { Book }
import ./book_plan
import ./choice
import ./circle { Circle }

// Lengths of chains, for generated tests.
pub type Upto3 = Int where 1 <= it <= 3
pub type Upto5 = Int where 1 <= it <= 5
pub type Upto6 = Int where 1 <= it <= 6

pub fn ring_at(x: Int, y: Int, radius: Int = 100) -> Circle {
  Circle { center: vec2(F64(x), F64(y)), radius: F64(radius) }
}

// Three rings that all cover one spot, as in a Venn diagram.
pub fn venn() -> List<Circle> { [ring_at(0, 0), ring_at(110, 0), ring_at(55, 95)] }

// Returns the pairs of rings that the bits of `choice` pick.
pub fn chosen_pairs(ring_count: Int, choice: Int) -> List<(Int, Int)> {
  var pairs = List<(Int, Int)>(), bits = choice
  for b in 0..ring_count {
    for a in 0..b {
      if bits % 2 == 1 { pairs.push((a, b)) }
      bits /= 2
    }
  }

  pairs
}

pub fn book_of(plan: Str, seed: Int) -> Book {
  Book { seed, entries: choice.choose(book_plan.read(plan), seed) }
}
