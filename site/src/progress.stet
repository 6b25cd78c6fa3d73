// Where each participant in the coach's table stands.
import ../../share/standing { Standing, standing_of }
import ../../src/participants { Progress }

pub fn standing(person: Progress) -> Standing {
  standing_of(person.is_ready, person.status is :closed)
}

pub fn count_of(everyone: [Progress], wanted: Standing) -> Int {
  everyone.count(person => standing(person) == wanted)
}
