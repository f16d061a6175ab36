// The ways in which a call on a volume can fail.

// `available` counts the free blocks, and those that shedding could free.
pub data Shortfall { needed: Int, available: Int }

pub type Problem =
  // A call that fails with one of these has changed nothing.
  | no_room(Shortfall)
  | no_layers
  | name_too_long
  | name_taken
  | no_such_file
  | no_such_layer
  | damaged_layer
  | ends_before_start
  | too_many_storms
  | no_such_storm
  | missing_layers

  // A change that the card failed in may or may not have been saved. Until the card is mounted
  // again, every later call fails with `needs_mount`. So does a change, having written nothing,
  // while the card holds other files than the volume knows of.
  | card_failed
  | needs_mount

  // These come from formatting or mounting.
  | card_too_small
  | card_too_large
  | not_formatted
  | damaged_catalog

Problem is Shown {
  fn text(self) -> Text {
    match self {
      :no_room(short) =>
        "the file needs {short.needed} blocks, and at most {short.available} can be made free"
      :no_layers => "a file needs an essential layer"
      :name_too_long => "a name can have at most 64 bytes"
      :name_taken => "a file already has that name"
      :no_such_file => "no file has that name"
      :no_such_layer => "the file doesn't have that layer"
      :damaged_layer => "the layer's bytes aren't the ones that were written"
      :ends_before_start => "a storm can't end before it starts"
      :too_many_storms => "a card holds one storm for each 8 blocks, and 256 at most"
      :no_such_storm => "no storm has that name"
      :missing_layers => "the file is missing a layer, so a finer one would leave a gap"
      :card_failed => "the card failed, or didn't answer"
      :needs_mount => "the card failed, or was swapped or changed, and has to be mounted again"
      :card_too_small => "the card has no room for a single block"
      :card_too_large => "the card would have 2^32 blocks or more, so it needs a larger block size"
      :not_formatted => "the card has no thinfs volume"
      :damaged_catalog => "the card's catalog of files is damaged"
    }
  }
}
