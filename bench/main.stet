// Times the package on a simulated card: a year of real-sized pictures, and then a million tiny
// files, where the catalog is all the work, without storms, with them, and in two steps each. It
// needs about 4 GB of memory.

import random
import thinfs { BlockSize, Tags, Volume }
import thinfs/card { Card, sector_size }
import thinfs/simulated { SimulatedCard }

data Run {
  title: Text,
  card_size: Size,
  block_size: BlockSize,
  files: Size,
  interval: Duration,
  storms: Size = 0,

  // Whether each file gets its finest layer from `add_layer`, which is timed with its write.
  has_two_steps: Bool = false,

  // Each layer is between half and one and a half times its size here.
  layer_sizes: List<Size>,
}

fn since(start: MonotonicTime) -> Duration { Clock.monotonic() - start }

// Returns the number of bytes that were written.
fn record(run: Run) -> Int {
  var rng = random.new(1), volume = Volume.format(run.block_size)
  pictures = List.filled_by(61, n => {
    run.layer_sizes.map(size => List.filled(size / 2 + rng.below(size), u8(n)))
  })

  // The storms are evenly spaced, and cover a quarter of the files.
  for number in 0..run.storms {
    period = run.files / run.storms * run.interval
    begins = Moment.epoch() + number * period
    volume.record_storm("storm-{number}", begins, begins + period / 4, u8(number % 10))
  }

  var bytes = 0, shed = 0, slowest = 0s
  start = Clock.monotonic()
  for number in 0..run.files {
    layers = pictures[rng.below(pictures.size)]
    storm = if number % 5000 < 100 { u8(1 + number / 5000 % 10) } else { 0 }
    tags = Tags { taken: Moment.epoch() + number * run.interval, storm }
    began = Clock.monotonic()
    name = "picture-{number}"
    ready = if run.has_two_steps { layers.size - 1 } else { layers.size }
    shed += volume.write(name, layers[..ready], tags).shed.size
    for layer in layers[ready..] { shed += volume.add_layer(name, layer).shed.size }
    slowest = max(slowest, since(began))
    bytes += layers.sum(layer => layer.size)
  }

  spent = since(start)
  Console.print("  wrote {bytes / 1_000_000} MB and shed {shed} layers in {spent.ms()} ms")
  Console.print("  a write took {spent / run.files} on average, and {slowest} at most")
  bytes
}

fn read_back() {
  start = Clock.monotonic()
  volume = Volume.mount()
  Console.print("  mounted in {since(start).ms()} ms")

  reading = Clock.monotonic()
  var bytes = 0
  for file in volume.files() { bytes += volume.read(file.name).sum(layer => layer.size) }
  Console.print("  read {bytes / 1_000_000} MB in {since(reading).ms()} ms")
}

fn measure(run: Run) {
  Console.print(run.title)
  var simulated = SimulatedCard.new(run.card_size)
  bytes = with Card = edit simulated { record(run) }
  ratio = F64(simulated.sectors_written * sector_size) / F64(bytes)
  Console.print("  the card took {ratio.to_fixed(3)} bytes for each byte of a file")
  Console.print("  a file took {simulated.writes / run.files} transfers on average")
  with Card = edit simulated { read_back() }
}

fn main() {
  measure(Run {
    title: "A 2 MB picture every 15 minutes for a year, on a 4 GB card",
    card_size: 4_000_000_000,
    block_size: 32 * 1024,
    files: 365 * 96,
    interval: 15m,
    layer_sizes: [20_000, 100_000, 380_000, 1_500_000],
  })

  tiny = Run {
    title: "A million files of 4 kB, on a 2 GB card",
    card_size: 2_000_000_000,
    block_size: 512,
    files: 1_000_000,
    interval: 30s,
    layer_sizes: [300, 600, 1000, 2100],
  }

  measure(tiny)
  measure(Run { ..tiny, title: "The same, with 256 storms", storms: 256 })
  measure(Run { ..tiny, title: "With no storms, and each file in two steps", has_two_steps: true })
}
