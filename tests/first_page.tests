// Cards that lose their first 4 kB, which is one page of flash.

import thinfs { Problem, Volume }
import thinfs/card { Card, sector_size }
import thinfs/simulated { SimulatedCard }
import ./helpers { on_day, picture, station_card, take_pictures }

const page_size = 4096

type Loss = inverted | zeroed | unreadable

fn lose(edit card: SimulatedCard, loss: Loss, sector: Size) {
  match loss {
    :inverted => for at in 0..sector_size { card.damage(sector * sector_size + at) }
    :zeroed => with Card = edit card { expect Card.write(sector, [u8(0); sector_size]) is :done }
    :unreadable => card.make_unreadable(sector)
  }
}

fn lose_first_page(edit card: SimulatedCard, loss: Loss) {
  for sector in 0..page_size / sector_size { lose(edit card, loss, sector) }
}

fn mount(edit card: SimulatedCard) -> Volume {
  with Card = edit card { Volume.mount() }
}

test "a card that has lost its first page mounts with every picture" {
  var card = station_card()
  files = with Card = edit card { take_pictures("", 60).files() }
  lose_first_page(edit card, each(Loss.all))
  with Card = edit card {
    volume = Volume.mount()
    expect volume.files() == files
    for day in 0..60 {
      expect volume.read("{day}") == picture(day)[..files[day].layer_sizes.size]
    }
  }
}

test "after one more write, any sector outside the blocks can go bad" {
  var card = station_card()
  _ = with Card = edit card { take_pictures("", 60) }
  loss = each(Loss.all)
  lose_first_page(edit card, loss)
  var volume = mount(edit card)
  with Card = edit card { volume.write("60", picture(60), on_day(60)) }
  for sector in 0..card.bytes.size / sector_size {
    if 232 <= sector < 3904 { continue }  // These are the blocks.
    var damaged = copy card
    lose(edit damaged, loss, sector)
    expect mount(edit damaged).files() == volume.files()
  }
}

test "a card that's all zeros is still blank" with Card = station_card() {
  expect Volume.mount() fails Problem.not_formatted
  expect Card.writes == 0
}
