// The conveyor belt, and the chef who fills its gaps.
import random { Rng }
import ./remarks { Remark }

pub const belt_size = 15
pub const reach = 6   // how many plates you can reach
pub const stride = 3  // how many plates go by in a turn

pub table Dish | label: Str {
  salmon       | "salmon nigiri"
  cucumber     | "cucumber roll"
  dumplings    | "pork dumplings"
}

pub type Plate = remark(Remark) | dish(Dish)

// The position of a plate that you can reach.
pub type Position = Int where 0 <= it < reach

// Plates move toward position 0, and from there go round to the end of the list.
pub type Belt { pub readonly plates: List<Plate>, pub readonly unserved: List<Remark> }
  claim @plates.size == belt_size
  claim every remark in @unserved { not @plates.has(:remark(remark)) }

pub fn Belt.new(edit rng: Rng) -> Belt {
  var menu = List<Remark>(), plates = Dish.all.map(dish => Plate.dish(dish))
  menu.extend(Remark.all)
  rng.shuffle(edit menu)
  while plates.size < belt_size {
    plates.push(
      :remark(most_needed(menu.filter(remark => not plates.has(:remark(remark))), plates))
    )
  }

  rng.shuffle(edit plates)
  unserved = menu.filter(remark => not plates.has(:remark(remark)))
  Belt { plates, unserved }
}

pub fn Belt.advance(edit self) {
  // Every plate moves the same distance, so they keep their order.
  claim every at in 0..belt_size { @plates[at] == (old @plates)[(at + stride) % belt_size] }

  @plates = @plates[stride..] + @plates[..stride]
}

// Returns the plate at this position, and puts a fresh remark in its place.
pub fn Belt.pick_up(edit self, position: Position) -> Plate {
  claim result == (old @plates)[position]
  claim every at in 0..belt_size { at == position or @plates[at] == (old @plates)[at] }
  claim @plates[position] is :remark(fresh) and (old @unserved).has(fresh)
  claim every remark in @unserved { (old @unserved).has(remark) }

  fresh = most_needed(@unserved, @plates[..position] + @plates[position + 1..])
  @unserved.retain(remark => remark != fresh)
  replace(edit @plates[position], :remark(fresh))
}

// Returns the first remark of whichever kind the belt is shortest of, so that she seldom asks a
// question that no plate can answer.
fn most_needed(unserved: [Remark], plates: [Plate]) -> Remark {
  claim unserved.has(result)

  unserved.min_by(remark => supply(remark, plates)) else panic("an evening can't use every remark")
}

// Returns how many plates can answer the scarcest of this remark's kinds.
fn supply(remark: Remark, plates: [Plate]) -> Int {
  counts =
    remark.kinds.map(kind => plates.count(plate => plate is :remark(other) and other.answers(kind)))
  counts.min() else panic("every remark has a kind")
}
