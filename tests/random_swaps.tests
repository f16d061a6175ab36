// Several volumes and cards, paired at random. What a card holds is whatever a new mount finds.

import random { Rng }
import thinfs { FileInfo, Problem, StormInfo, Usage, Volume }
import thinfs/card { Card, sector_size }
import thinfs/simulated { SimulatedCard }
import ./helpers { at_day, block, blocks_of, card_of, on_day }

data Holdings { usage: Usage, storms: List<StormInfo>, files: List<(FileInfo, List<List<u8>>)> }

fn holdings_of(volume: Volume) -> Holdings {
  Holdings {
    usage: volume.usage(),
    storms: volume.storms(),
    files: volume.files().map(info => (info, volume.read(info.name))),
  }
}

// Mounts an image, so that looking repairs nothing.
fn holdings_on(card: SimulatedCard) -> Holdings? {
  with Card = SimulatedCard.of_image(copy card.bytes) {
    holdings_of(Volume.mount()) catch :not_formatted { return none }
  }
}

// `edition` is new after each call that writes to the card, apart from a mount.
type Slot { card: SimulatedCard, edition: Int }
type Station { volume: Volume, knows: Holdings, edition: Int }

fn station_on(edit slot: Slot) -> Station {
  with Card = edit slot.card {
    volume = Volume.mount() catch :not_formatted { Volume.format(block) }
    knows = holdings_of(volume)
    Station { volume, knows, edition: slot.edition }
  }
}

// There are few choices, so that different cards often end up nearly alike.
fn change_at_random(edit rng: Rng, edit volume: Volume) {
  name = rng.below(3).zero_pad(60)
  layers = blocks_of(rng.below(2), [1, 1 + 3 * rng.below(2)])
  match rng.below(9) {
    0 | 1 => _ = volume.write(name, layers, on_day(0))
    2 => _ = volume.write_what_fits(name, layers, on_day(0))
    3 => volume.set_pinned(name, rng.below(2) == 0)
    4 => volume.set_storm(name, u8(rng.below(2)))
    5 => volume.record_storm(name, at_day(1), none, u8(rng.below(2)))
    6 => volume.forget_storm(name)
    7 => _ = volume.add_layer(name, layers[1])
    else => volume.remove(name)
  }
}

test "no change through a volume that's out of date touches the card" (seed: u64) {
  set_time_limit(120s)
  var rng = random.new(seed), refused = 0
  var slots = [24, 24, 8].map(count => Slot { card: card_of(count), edition: -count })
  var stations = List<Station>()
  for i in 0..2 { stations.push(station_on(edit slots[i])) }
  for edition in 0..150 {
    at = rng.below(2)
    edit slot = slots[if rng.below(4) == 0 { rng.below(3) } else { at }]
    if rng.below(5) == 0 {
      stations[at] = station_on(edit slot)
      continue
    }

    edit station = stations[at]
    held = holdings_on(slot.card)
    writes = slot.card.writes
    if rng.below(4) == 0 { slot.card.cut_power_after(rng.below(20)) }
    is_format = rng.below(15) == 0
    var problem: Problem? = none
    with Card = edit slot.card {
      if is_format {
        _ = Volume.format((1 + rng.below(2)) * block)
      } else {
        change_at_random(edit rng, edit station.volume)
      }
    } catch e {
      problem = e
    }

    slot.card.restart(u64(rng.below(1 << 32)))
    if not is_format and held != station.knows {
      expect problem == :needs_mount and slot.card.writes == writes
      refused += 1
    }

    if not is_format and station.edition == slot.edition { expect problem != :needs_mount }
    if slot.card.writes > writes { slot.edition = edition }
    if is_format { continue }
    if problem == :card_failed { station = station_on(edit slot) }
    if problem is none {
      station.knows = with Card = edit slot.card { holdings_of(station.volume) }
      station.edition = edition
      expect holdings_on(slot.card) == station.knows
    }
  }

  expect refused > 0
}

test "one bad sector isn't a swap, and doesn't hide one" with Card = card_of(20) {
  var volume = Volume.format(block)
  for day in 0..each(0, 1, 5, 6, 7) { volume.write("{day}", blocks_of(day, [1]), on_day(day)) }
  is_out_of_date = each(false, true)
  if is_out_of_date {
    var other = Volume.mount()
    other.write("other", blocks_of(8, [1]), on_day(8))
  }

  sector = each(0..Card.sector_count())
  if each(false, true) { Card.damage(sector * sector_size) } else { Card.make_unreadable(sector) }
  writes = Card.writes
  if is_out_of_date {
    expect volume.write("new", blocks_of(9, [1]), on_day(9)) fails Problem.needs_mount
    expect Card.writes == writes
  } else {
    volume.write("new", blocks_of(9, [1]), on_day(9))
    expect Volume.mount().files() == volume.files()
  }
}
