// For claims: what the card has done wrong in the call so far. Each term includes the one above it.

import ../card { Card }
import ./area { Area }
import ./journal_copy { JournalCopy }

// The card has said that a write or a flush failed. Only this can retire a block.
pub spec fn write_was_refused() -> Bool {
  (any Card.write returned answer { answer is not :done })
    or (any Card.flush returned answer { answer is not :done })
}

// Or it took a write outside the blocks, which then didn't read back.
pub spec fn write_was_refused_or_lost() -> Bool { write_was_refused() or Area.holds returned false }

// Or it stopped answering reads just as the whole catalog had to be saved. Once a change has begun,
// nothing else can make it fail.
pub spec fn card_is_to_blame() -> Bool {
  write_was_refused_or_lost() or JournalCopy.can_be_read returned false
}
