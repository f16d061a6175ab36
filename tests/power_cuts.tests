// Cuts the power at each step of a call in turn.

import thinfs { Problem }
import thinfs/card { Card }
import ./helpers { on_day, picture }
import ./worn_card { WornCard }

// Gives `attempt` one twin of the card after another, with the number of steps that the power is to
// last, until it says that its call returned. The result is the number of attempts.
pub fn cut_at_each_step(
  card: WornCard,
  attempt: fn(edit WornCard, Size) -> Bool fails Problem,
) -> ignorable Size {
  var has_returned = false, steps = 0
  while not has_returned {
    var twin = card.twin()
    has_returned = attempt(edit twin, steps)
    steps += 1
    expect steps < 200
  }

  steps
}

// The write of this day's picture, or the adding of its finest layer.
pub type PictureChange = write(Size) | add_layer(Size)

// Does that for a change. After each cut, `check` gets the restarted twin, and whether the change
// had returned.
//
// A `garbled` sector goes bad just before the change, so that no mount has seen it. The `seed`
// decides what a restart loses. Without one, that differs from step to step.
pub fn cut_change_at_each_step(
  card: WornCard,
  change: PictureChange,
  garbled: Size? = none,
  seed: u64? = none,
  check: fn(edit WornCard, Bool) fails Problem,
) -> ignorable Size {
  cut_at_each_step(card, (twin, steps) => {
    var volume = twin.mount(), has_returned = true
    if garbled is some(sector) { twin.wear(sector, :garbled) }
    twin.cut_power_after(steps)
    with Card = edit twin {
      match change {
        :write(day) => _ = volume.write("p{day}", picture(day), on_day(day))
        :add_layer(day) => _ = volume.add_layer("p{day}", picture(day)[2])
      }
    } catch :card_failed {
      has_returned = false
    }

    twin.restart(seed else u64(steps))
    check(edit twin, has_returned)
    has_returned
  })
}
