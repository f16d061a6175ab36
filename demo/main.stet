// Half a year at a coastal station. The camera takes a picture every three hours, on a card that
// holds about a quarter of them in full. The chart shows how much is left of each.

import thinfs { FileInfo, Tags, Volume }
import thinfs/card { Card }
import thinfs/simulated { SimulatedCard }

const days = 180
const pictures_per_day = 8
const days_per_row = 10
const first_morning = Moment.from_seconds(1_806_537_600)  // 1 April 2027

// A thumbnail, and then three layers that each add detail.
const layer_sizes: List<Size> = [2_000, 4_000, 12_000, 32_000]

data Storm { first_day: Int, last_day: Int, importance: u8 }

const storms: List<Storm> = [
  Storm { first_day: 23, last_day: 24, importance: 10 },
  Storm { first_day: 55, last_day: 57, importance: 2 },
  Storm { first_day: 101, last_day: 103, importance: 6 },
]

fn storm_on(day: Int) -> u8 {
  storms.first_where(storm => storm.first_day <= day <= storm.last_day)?.importance else 0
}

fn name_of(number: Int) -> Text { "picture-{number.zero_pad(4)}" }

// Stands in for a progressive image codec.
fn picture(number: Int) -> List<List<u8>> {
  layer_sizes.map(size => List.filled_by(size, i => u8.wrap(number + i * size)))
}

fn record_season() -> Int {
  var volume = Volume.format(block_size: 2048), layers_shed = 0
  for number in 0..days * pictures_per_day {
    tags = Tags {
      taken: first_morning + number * (24h / pictures_per_day),
      storm: storm_on(number / pictures_per_day),
      is_pinned: number == 0,  // The baseline, which all the others are compared with.
    }

    layers_shed += volume.write_what_fits(name_of(number), picture(number), tags).shed.size
  }

  layers_shed
}

fn mark_of(file: FileInfo) -> Str {
  if file.tags.is_pinned { "P" } else { [".", "-", "=", "#"][file.layer_sizes.size - 1] }
}

fn print_chart(files: [FileInfo]) {
  Console.print("# every layer   = three   - two   . only the essential one   P pinned\n")
  for row, pictures in files.chunks(days_per_row * pictures_per_day) {
    var line = "day {"{row * days_per_row}".pad_start(3)}  "
    for file in pictures { line.add(mark_of(file)) }
    if pictures.map(file => file.tags.storm).max() is some(storm) and storm > 0 {
      line.add("  storm {storm}")
    }

    Console.print(line)
  }
}

fn main() {
  with Card = SimulatedCard.new(20_000_000) {
    layers_shed = record_season()

    // The visit: mount the card afresh, and see what's on it.
    volume = Volume.mount()
    files = volume.files()
    print_chart(files)

    var intact = 0
    for number, file in files {
      if volume.read(file.name) == picture(number)[..file.layer_sizes.size] { intact += 1 }
    }

    Console.print(
      "\n{files.size} pictures taken, {layers_shed} layers shed, {intact} read back intact"
    )
  }
}
