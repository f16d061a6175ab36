// The storage that a volume lives on. Provide `Card` with `simulated.SimulatedCard`, or with a
// driver of your own.

pub module

pub const sector_size = 512

// A card that's read and written in whole sectors. Each buffer is a whole number of them.
//
// If the power fails, a sector that was written since the last flush may hold its old bytes, its
// new ones or rubbish. Every other sector has to keep its bytes.
pub port Card {
  sector_count() readonly -> Size
  read(first_sector: Size, edit into: [u8]) within forever -> done | failed
  write(first_sector: Size, bytes: [u8]) keeps within forever -> done | failed

  // Returns once all the earlier writes would survive a power cut.
  flush() keeps within forever -> done | failed
}
