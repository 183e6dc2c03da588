// The conveyor belt, and the chef who fills its gaps.
import random { Rng }
import ./remarks { Remark, usual_remarks }

pub const belt_size = 15
pub const reach = 6   // how many plates you can reach
pub const stride = 3  // how many plates go by in a turn

pub table Dish | label: Str {
  salmon       | "salmon nigiri"
  cucumber     | "cucumber roll"
  dumplings    | "pork dumplings"
}

pub type Plate = remark(Remark) | dish(Dish)

// The position of a plate that you can reach.
pub type Position = Int where 0 <= it < reach

// Plates move toward position 0, and from there go round to the end of the list.
pub type Belt { pub readonly plates: List<Plate>, pub readonly unserved: List<Remark> }
  claim @plates.size == belt_size
  claim every remark in @unserved { not @plates.has(:remark(remark)) }
  claim @unserved.all_distinct(remark => remark)

pub fn Belt.new(edit rng: Rng) -> Belt {
  claim never panics
  claim result.unserved.size == Remark.all.size - (belt_size - Dish.all.size)
  claim never uses Remark.answers

  var unserved = List<Remark>(), plates = Dish.all.map(dish => Plate.dish(dish))
  unserved.extend(Remark.all)
  rng.shuffle(edit unserved[..usual_remarks])
  proof permutation_distinct(unserved, Remark.all, remark => remark)
  while plates.size < belt_size { plates.push(:remark(serve(edit unserved, plates))) }

  rng.shuffle(edit plates)
  Belt { plates, unserved }
}

// Wherever a plate is, it's within reach again before five more turns are up.
claim every at in 0..belt_size {
  any turns in 1..=5 { (at + turns * (belt_size - stride)) % belt_size < reach }
}

pub fn Belt.advance(edit self) {
  // Every plate moves the same distance, so they keep their order.
  claim every at in 0..belt_size { @plates[at] == (old @plates)[(at + stride) % belt_size] }

  @plates = @plates[stride..] + @plates[..stride]
}

// Returns the plate at this position, and puts a fresh remark in its place.
pub fn Belt.pick_up(edit self, position: Position) -> Plate {
  require not @unserved.is_empty()
  claim result == (old @plates)[position]
  claim every at in 0..belt_size { at == position or @plates[at] == (old @plates)[at] }
  claim @plates[position] is :remark(fresh) and (old @unserved).has(fresh)
  claim every remark in @unserved { (old @unserved).has(remark) }
  claim @unserved.size == (old @unserved).size - 1

  // A special can't change the deal, since it waits until there's nothing else.
  claim if @plates[position] is :remark(fresh) and fresh.is_special() {
    every remark in old @unserved { remark.is_special() }
  }

  claim never uses Remark.answers

  fresh = serve(edit @unserved, @plates[..position] + @plates[position + 1..])
  replace(edit @plates[position], :remark(fresh))
}

// Removes and returns the first remark of whichever kind the belt is shortest of, so that she
// seldom asks a question that no plate can answer. A special waits until there's nothing else.
fn serve(edit unserved: List<Remark>, plates: [Plate]) -> Remark {
  proved require not unserved.is_empty() and unserved.all_distinct(remark => remark)
  claim (old unserved).has(result) and not unserved.has(result)
  claim every remark in unserved { (old unserved).has(remark) }
  claim unserved.size == (old unserved).size - 1 and unserved.all_distinct(remark => remark)

  at = unserved.find_min_by(remark => (remark.is_special(), supply(remark, plates)))
    else panic("there's a remark")
  unserved.remove(at)
}

// Returns how many plates there are of the scarcest of this remark's kinds. What else a plate could
// answer doesn't count, or a remark would be served less often because others can do its job.
fn supply(remark: Remark, plates: [Plate]) -> Int {
  counts =
    remark.kinds.map(kind => plates.count(plate => plate is :remark(other) and other.is_of(kind)))
  counts.min() else panic("every remark has a kind")
}
