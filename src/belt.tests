import random
import ./remarks { Kind }

fn new_belt(seed: u64) -> Belt {
  var rng = random.new(seed)
  Belt(edit rng)
}

fn Belt.has_every_kind(self) -> Bool {
  Kind.all.all(kind => @plates.any(plate => plate is :remark(remark) and remark.is_of(kind)))
}

test "a new belt has each dish, no repeats, and a remark of every kind" (seed: u64) {
  belt = new_belt(seed)
  expect Dish.all.all(dish => belt.plates.has(:dish(dish)))
  expect Set.of(belt.plates).size == 15
  expect belt.has_every_kind()
}

test "in five turns every plate comes within reach twice, and is back where it began" (seed: u64) {
  start = new_belt(seed)
  var belt = copy start, seen = List<Plate>()
  for _ in 0..5 {
    seen.extend(belt.plates[..reach])
    belt.advance()
  }

  expect belt.plates == start.plates
  expect start.plates.all(plate => seen.count(other => other == plate) == 2)
}

test "a gap is filled with a remark that hasn't been seen" (seed: u64, positions: [Position; 60]) {
  var belt = new_belt(seed)
  var seen = Set.of(belt.plates)
  for position in positions {
    before = copy belt.plates
    expect belt.pick_up(position) == before[position]
    expect belt.plates[position] is :remark(_) and not seen.has(belt.plates[position])
    seen.add(belt.plates[position])
    belt.advance()
  }
}

test "the chef replaces the only remark of a kind" (seed: u64, position: Position) {
  var belt = new_belt(seed)
  _ = belt.pick_up(position)
  expect belt.has_every_kind()
}

test "the chef serves a kind that the belt is shortest of" (seed: u64, positions: [Position; 60]) {
  var belt = new_belt(seed)
  for position in positions {
    others = belt.plates[..position] + belt.plates[position + 1..]
    usual = belt.unserved.filter(remark => not remark.is_special())
    on_offer = if usual.is_empty() { belt.unserved } else { usual }
    in_stock = Kind.all.filter(kind => on_offer.any(remark => remark.is_of(kind)))
    _ = belt.pick_up(position)

    :remark(fresh) = belt.plates[position] else panic("a gap gets a remark")
    expect fresh.kinds.map(kind => plates_of(kind, others)).min()
      == in_stock.map(kind => plates_of(kind, others)).min()
    belt.advance()
  }
}

test "the specials wait until you take a 56th plate" (seed: u64, positions: [Position; 60]) {
  var belt = new_belt(seed)
  expect not belt.plates.any(plate => plate is :remark(remark) and remark.is_special())
  for taken, position in positions {
    _ = belt.pick_up(position)
    expect belt.plates[position] is :remark(fresh) and fresh.is_special() == (taken >= 55)
    belt.advance()
  }
}

fn plates_of(kind: Kind, plates: [Plate]) -> Int {
  plates.count(plate => plate is :remark(remark) and remark.is_of(kind))
}
