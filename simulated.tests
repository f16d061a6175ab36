import ./card { Card, sector_size }

fn sectors_of(byte: u8, count: Size) -> List<u8> { List.filled(count * sector_size, byte) }

test "a sector reads back as it was written" with Card = SimulatedCard.new(4 * sector_size + 7) {
  expect Card.sector_count() == 4
  expect Card.write(1, sectors_of(9, 2)) is :done
  var read_back = sectors_of(1, 4)
  expect Card.read(0, edit read_back) is :done
  expect read_back == sectors_of(0, 1) + sectors_of(9, 2) + sectors_of(0, 1)
  expect Card.writes == 1 and Card.sectors_written == 2
}

test "a restart keeps what was flushed, and may keep, lose or tear the rest" {
  var card = SimulatedCard.new(32 * sector_size)
  with Card = edit card {
    expect Card.write(0, sectors_of(1, 32)) is :done
    expect Card.flush() is :done
    expect Card.write(2, sectors_of(2, 30)) is :done
  }

  card.restart(1)
  expect card.bytes[..2 * sector_size] == sectors_of(1, 2)
  rest = card.bytes[2 * sector_size..].chunks(sector_size)
  expect rest.any(sector => sector == sectors_of(1, 1))
  expect rest.any(sector => sector == sectors_of(2, 1))
  expect rest.any(sector => sector.has(1) and sector.has(2))
}

test "after a power cut, nothing works until a restart" with Card = SimulatedCard.new(sector_size) {
  var sector = sectors_of(1, 1)
  Card.cut_power_after(1)
  expect Card.write(0, sector) is :done
  expect Card.flush() is :failed
  expect Card.write(0, sector) is :failed
  expect Card.read(0, edit sector) is :failed
  Card.restart(0)
  expect Card.read(0, edit sector) is :done
}

test "a sector can be unreadable until it's written"
    with Card = SimulatedCard.new(3 * sector_size) {
  var one = sectors_of(1, 1), all = sectors_of(1, 3)
  Card.make_unreadable(1)
  expect Card.read(1, edit one) is :failed and Card.read(0, edit all) is :failed
  expect Card.read(0, edit one) is :done and Card.read(2, edit one) is :done
  expect Card.write(1, one) is :done and Card.read(0, edit all) is :done
}

test "a sector can refuse every write that includes it"
    with Card = SimulatedCard.new(3 * sector_size) {
  Card.make_unwritable(1)
  expect Card.write(1, sectors_of(1, 1)) is :failed and Card.write(0, sectors_of(1, 3)) is :failed
  Card.restart(0)
  expect Card.write(1, sectors_of(1, 1)) is :failed and Card.write(2, sectors_of(2, 1)) is :done
  expect Card.bytes == sectors_of(0, 2) + sectors_of(2, 1)
}
