import ../card { Card, sector_size }
import ../simulated { SimulatedCard }
import ./area { Area }
import ./problem { Problem }
import ./sectors

with Card = SimulatedCard.new(8 * sector_size)

fn body_of(size: Size) -> List<u8> { List.filled_by(size, i => u8(1 + i % 251)) }

fn write_frame(body: [u8]) {
  write(Area { start: 2, end: 8 }, 0, sectors_for(body.size), 7, body)
}

fn read_back() -> List<u8>? {
  bytes = sectors.read(2, 6)
  head = try Head.parse(2, bytes[..sector_size])
  copy head.body(bytes)
}

test "a frame reads back, and takes just the sectors that it should" {
  size = each(0, 1, 480, 481, 992, 993, 2000)
  write_frame(body_of(size))
  expect read_back() == body_of(size)
  expect Card.sectors_written == sectors_for(size)
}

test "a power cut leaves a frame whole or absent" {
  Card.cut_power_after(each(0..4))  // A frame takes two writes and two flushes.
  expect write_frame(body_of(2000)) fails Problem.card_failed
  Card.restart(u64(each(0..8)))
  found = read_back()
  expect found is none or found == body_of(2000)
}

test "a damaged body is reported" {
  write_frame(body_of(2000))
  Card.damage(3 * sector_size)
  expect read_back() fails Problem.damaged_catalog
}

test "a head that's damaged or in the wrong place isn't one" {
  write_frame(body_of(9))
  expect Head.parse(3, sectors.read(2, 1)) is none
  Card.damage(2 * sector_size + each(0, 4, 12, 20, 28, 32, 511))
  expect read_back() is none
}

test "a head can list skipped sectors, which take room from the body" {
  (size, count) = each((0, 1), (471, 1), (472, 2))
  head = Head.for_body(7, body_of(size), skipped: [2, 0xffff_ffff])
  bytes = head.encode(3, body_of(size))
  expect bytes.size == count * sector_size
  expect Head.parse(3, bytes[..sector_size]) == head and head.body(bytes) == body_of(size)

  // These bytes have to stay the same, so that old cards can be read.
  expect bytes[11] == 2 and bytes[32..41] == [2, 2, 0, 0, 0, 0xff, 0xff, 0xff, 0xff]
}
