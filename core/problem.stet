// The ways in which a call on a volume can fail.

pub type Problem = card_failed | card_too_small | card_too_large | not_formatted | damaged_catalog

Problem is Shown {
  fn text(self) -> Text {
    match self {
      :card_failed => "the card failed, or didn't answer"
      :card_too_small => "the card has no room for a single block"
      :card_too_large => "the card would have 2^32 blocks or more, so it needs a larger block size"
      :not_formatted => "the card has no thinfs volume"
      :damaged_catalog => "the card's catalog of files is damaged"
    }
  }
}
