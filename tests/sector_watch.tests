// Follows which layer each sector of the blocks holds, knowing only what the card was asked to
// write.

import thinfs/card { Card, sector_size }
import ./model { Added, Model }

type Owner { name: Text, layer: Size }

pub type SectorWatch {
  first_block_sector: Size,
  owners: Map<Size, Owner> = Map(),
  calls_seen: Size,
}

// The blocks end at the card's last sector, which has a copy of the label.
fn end_of_blocks() -> Size { Card.sector_count() - 1 }

pub fn SectorWatch.new(model: Model) -> SectorWatch {
  SectorWatch {
    first_block_sector: end_of_blocks() - model.block_count * model.block_size / sector_size,
    calls_seen: Card.write.calls.size,
  }
}

// Expects that the writes since the last look put just the `added` layers in the blocks, once, and
// on no sector of a layer that `model` still has.
pub fn SectorWatch.look(edit self, model: Model, added: Added?) {
  @owners.retain((_, owner) => {
    model.find(owner.name) is some(at) and owner.layer < model.files[at].layers.size
  })

  var due = List<(Owner, List<u8>)>()
  if added is some(Added { name, first }) {
    layers = model.files[model.find(name) else panic("the model has the file")].layers
    for layer in first..layers.size {
      for part in layers[layer].chunks(sector_size) {
        padding = List.filled(sector_size - part.size, u8(0))
        due.push((Owner { name, layer }, part + padding))
      }
    }
  }

  written = @new_block_writes()
  expect written.map(write => write.1) == due.map(part => part.1)
  for i, write in written { expect @owners.put(write.0, due[i].0) is none }
}

// Returns the number and the bytes of each sector, in the order that they were written.
fn SectorWatch.new_block_writes(edit self) -> List<(Size, List<u8>)> {
  var written = List<(Size, List<u8>)>()
  for call in Card.write.calls[@calls_seen..] {
    for offset, bytes in call.args.bytes.chunks(sector_size) {
      sector = call.args.first_sector + offset
      if @first_block_sector <= sector < end_of_blocks() { written.push((sector, copy bytes)) }
    }
  }

  @calls_seen = Card.write.calls.size
  written
}
