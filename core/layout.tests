import ../card { Card, sector_size }
import ../simulated { SimulatedCard }
import ./problem { Problem }

test "a plan fits the card, and one more block wouldn't" (extra: u16, per_block: u8) {
  block_size = (1 + Int(per_block)) * sector_size
  sector_count = 6 + 2 * block_size / sector_size + extra
  layout = Layout.plan(sector_count, block_size)
  room = sector_count - Int(sector_count * sector_size > 4096)  // This leaves out the last label.
  expect layout.end() <= room
  expect Layout { ..layout, block_count: layout.block_count + 1 }.end() > room
  expect layout.block_start(0) >= layout.area_start(1) + layout.area_sectors()
}

test "a card can be too small or too large for its block size" {
  expect Layout.plan(each(0..5), 512) fails Problem.card_too_small
  expect Layout.plan(5, 512).block_count == 1
  expect Layout.plan(1 << 33, 512) fails Problem.card_too_large
  expect Layout.plan(1 << 33, 32 * 1024).block_count > 133_000_000
}

test "any copy of the label is enough" with Card = SimulatedCard.new(64 * sector_size) {
  expect Layout.read_label() fails Problem.not_formatted
  layout = Layout.plan(64, 1024)
  layout.write_label()
  for at in each([0, 1], [0, 63], [1, 63]) { Card.damage(at * sector_size + 5) }
  expect Layout.read_label() == layout
  layout.erase_old_label()
  expect Layout.read_label() fails Problem.not_formatted
}

test "a label that can't be read doesn't pass for a blank one" {
  with Card = SimulatedCard.new(64 * sector_size) {
    Layout.plan(64, 1024).write_label()
    unreadable = each(0, 1, 63)
    for at in [0, 1, 63] {
      if at == unreadable { Card.make_unreadable(at) } else { Card.damage(at * sector_size) }
    }

    expect Layout.read_label() fails Problem.card_failed
  }
}

test "a lost label that can't be written again is no obstacle" {
  with Card = SimulatedCard.new(64 * sector_size) {
    layout = Layout.plan(64, 1024)
    layout.write_label()
    Card.damage(each(0, 1, 63) * sector_size)
    Card.write.answer_next(:failed)
    layout.repair_label()
    expect Layout.read_label() == layout
  }
}

test "a label for a larger card is refused" with Card = SimulatedCard.new(64 * sector_size) {
  Layout {
    block_size: each(512, 0xffff_fe00),
    block_count: each(u32(64), 0xffff_ffff),
  }.write_label()

  expect Layout.read_label() fails Problem.damaged_catalog
}
