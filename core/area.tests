import ../card { Card, sector_size }
import ../simulated { SimulatedCard }
import ../tests/worn_card { Fault, WornCard, lasting_faults }
import ./problem { Problem }
import ./sectors

const whole = Area { start: 2, end: 30 }

with Card = WornCard.new(SimulatedCard.new(32 * sector_size))

test "each index has a sector of its own, which is never a skipped one" (
  bad: [u8; 4],
  from: u8,
  length: u8,
) {
  skipped = bad.map(sector => Size(sector % 32))
  good = List.filled_by(28, i => i + 2).filter(sector => not skipped.has(sector))
  area = whole.skipping(skipped)
  expect List.filled_by(area.size(), index => Int(area.sector(index))) == good

  first = Int(from) % good.size
  used = good[first..].first_items(Int(length) % 32)
  bytes = used.flat_map(sector => List.filled(sector_size, u8(sector)))
  area.save(first, bytes)
  expect area.read(first, used.size) == bytes
  for sector in 0..32 {
    expect sectors.read(sector, 1)[0] == if used.has(sector) { sector } else { 0 }
  }
}

test "a sector that stays bad fails a save, and is found" {
  fault = each(lasting_faults)
  bad = each<List<Size>>([2], [29], [11], [3, 4, 20])
  for sector in bad { Card.wear(sector, fault) }
  bytes = List.filled(28 * sector_size, u8(2))
  expect whole.save(0, bytes) fails Problem.card_failed
  expect whole.find_bad(0, 28) == bad
  whole.skipping(bad).save(0, bytes[bad.size * sector_size..])
}

test "a sector that a write heals isn't bad" {
  Card.wear(9, each(Fault.garbled, :unreadable))
  expect whole.find_bad(0, 28).is_empty()
}

test "a power cut isn't taken for bad sectors" {
  Card.cut_power_after(each(0..4))
  expect whole.find_bad(0, 28) fails Problem.card_failed
}
