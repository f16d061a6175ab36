import ./space { Extent }

fn file_with(layer_count: Size, tags: Tags) -> File {
  layers = List.filled_by(layer_count, i => {
    Layer { size: 1, checksum: 0, extents: [Extent { start: u32(10 * i), count: u32(i + 1) }] }
  })

  File.new("a", tags, layer_count, layers)
}

const calm = Tags { taken: Moment.epoch() }

test "a file sheds from its finest layer down to its essential one" {
  var file = file_with(3, calm)
  expect file.sheddable_blocks() == 5
  expect file.shed()?.blocks() == 3
  expect file.shed()?.blocks() == 2
  expect file.shed() is none
  expect file.layers.size == 1 and file.sheddable_blocks() == 0
}

test "a pinned file sheds nothing" {
  var file = file_with(3, Tags { ..calm, is_pinned: true })
  expect file.shed() is none
  expect file.layers.size == 3 and file.sheddable_blocks() == 0
}

test "a full survey is a survey that has optional layers and has lost none" {
  var file = file_with(3, calm)
  expect file.is_full_survey()
  _ = file.shed()
  expect not file.is_full_survey()
  expect not file_with(1, calm).is_full_survey()
  expect not file_with(3, Tags { ..calm, is_survey: false }).is_full_survey()
}
