// Long runs of random calls on a small card, which has to agree with the model after each one.

import random { Rng }
import thinfs { Policy, Problem, Shed, Volume }
import thinfs/card { Card, sector_size }
import ./helpers { block, card_of, layers_of, on_day }
import ./model { Model, ModelFile, Outcome, Step }
import ./places { Places }
import ./random_steps { random_policy, random_step, random_timeline }
import ./sector_watch { SectorWatch }
import ./worn_card { Fault, WornCard, distinct_faults }

const block_count = 48
const card_places = Places.of(block_count, block)

with Card = WornCard.new(card_of(block_count))

fn perform(edit volume: Volume, step: Step) -> List<Shed> {
  match step {
    :write(file) => return volume.write(file.name, file.layers, file.tags).shed
    :write_what_fits(file) => return volume.write_what_fits(file.name, file.layers, file.tags).shed
    :add_layer(name, bytes) => return volume.add_layer(name, bytes).shed
    :set_pinned(name, is_pinned) => volume.set_pinned(name, is_pinned)
    :set_storm(name, storm) => volume.set_storm(name, storm)
    :remove(name) => volume.remove(name)
    :record_storm(storm) => volume.record_storm(storm.name, storm.start, storm.end, storm.rating)
    :forget_storm(name) => volume.forget_storm(name)
  }

  []
}

fn refusal_of(problem: Problem) -> Text {
  match problem {
    :no_room(short) => "no_room: {short.needed} > {short.available}"
    :name_taken => "name_taken"
    :no_such_file => "no_such_file"
    :name_too_long => "name_too_long"
    :ends_before_start => "ends_before_start"
    :too_many_storms => "too_many_storms"
    :no_such_storm => "no_such_storm"
    :missing_layers => "missing_layers"
    else => "{problem}"
  }
}

fn read_all(volume: Volume) -> List<ModelFile> {
  volume.files().map(info => {
    ModelFile {
      name: info.name,
      tags: info.tags,
      layers_given: info.layers_given,
      layers: volume.read(info.name),
    }
  })
}

fn agrees(volume: Volume, model: Model) -> Bool {
  read_all(volume) == model.files
    and volume.storms() == model.listed_storms()
    and volume.usage() == model.usage()
}

// Takes a step, and expects the model's answer. Returns false if the card fails instead.
fn finishes(edit volume: Volume, step: Step, expected: Outcome) -> Bool {
  var refusal: Text? = none
  shed = perform(edit volume, step) catch problem {
    if problem is :card_failed { return false }
    refusal = refusal_of(problem)
    []
  }

  expect refusal == expected.refusal and shed == expected.shed
  true
}

// Takes a step in both. After `card_failed`, a mount and one repeat have to be enough.
fn carry_on(edit volume: Volume, edit model: Model, step: Step) {
  if not finishes(edit volume, step, model.predict(step, Moment.epoch())) {
    volume = Volume.mount(model.policy)
    if not agrees(volume, model) { _ = perform(edit volume, step) }
  }

  expect agrees(volume, model)
}

// A step that the power cut short was saved, or wasn't, or only got as far as shedding.
fn states_after_cut(before: Model, expected: Outcome, after: Model) -> List<Model> {
  [after, before, Model { ..before, files: expected.midway }]
}

// Expects the volume to be in one of these states, and returns that one.
fn state_of(volume: Volume, states: [Model]) -> Model {
  states.first_where(state => agrees(volume, state))
    else panic("the volume is in none of the states that it may be in")
}

fn WornCard.restart_at_random(edit self, edit rng: Rng) { @restart(u64(rng.below(1 << 32))) }

// Restarts the card and mounts it, though the power fails once more after `steps`.
fn WornCard.recover(edit self, edit rng: Rng, policy: Policy, steps: Size) -> Volume {
  @restart_at_random(edit rng)
  @cut_power_after(steps)
  volume = @mount(policy) catch :card_failed {
    @restart_at_random(edit rng)
    @mount(policy)
  }

  @restart_at_random(edit rng)
  volume
}

// Cuts the power somewhere in a step, and perhaps in the next mount. Expects no more to be lost
// than on a sound card, and returns the model of what a mount then shows.
fn cut_short(
  edit rng: Rng,
  edit card: WornCard,
  edit volume: Volume,
  before: Model,
  step: Step,
) -> ignorable Model {
  var after = copy before
  expected = after.predict(step, Moment.epoch())
  card.cut_power_after(rng.below([10, 30, 90][rng.below(3)]))
  has_finished = with Card = edit card { finishes(edit volume, step, expected) }
  steps = rng.below([8, 60][rng.below(2)])
  volume = card.recover(edit rng, before.policy, steps)
  states: List<Model> = if has_finished {
    [after]
  } else {
    states_after_cut(before, expected, after)
  }

  with Card = edit card { state_of(volume, states) }
}

// Half are where a copy of the label or of the catalog starts.
fn random_sector_outside_blocks(edit rng: Rng) -> Size {
  starts = card_places.labels() + [card_places.first_copy, card_places.second_copy]
  if rng.below(2) == 0 {
    rng.below(card_places.first_block)
  } else {
    starts[rng.below(starts.size)]
  }
}

fn random_fault(edit rng: Rng) -> Fault { distinct_faults[rng.below(distinct_faults.size)] }

test "a volume agrees with the model, and never writes over a layer that's kept" (seed: u64) {
  set_time_limit(120s)
  var rng = random.new(seed)
  block_size = (1 + rng.below(3)) * block
  timeline = random_timeline(edit rng)
  with Card = card_of(block_count, block_size) {
    var model = Model { block_size, block_count, policy: random_policy(edit rng, timeline) }
    var volume = Volume.format(block_size, model.policy), watch = SectorWatch.new(model)
    for hour in 0..120 {
      step = random_step(edit rng, timeline, block_size)
      expected = model.predict(step, Moment.epoch() + hour * 1h)
      written = Card.sectors_written
      expect finishes(edit volume, step, expected)
      expect expected.refusal is none or Card.sectors_written == written
      if rng.below(8) == 0 {
        model.policy = random_policy(edit rng, timeline)
        volume = Volume.mount(model.policy)
      }

      watch.look(model, expected.added)
      expect agrees(volume, model)
    }
  }
}

test "power cuts and bad sectors lose no finished call, and leave no half of a file" (seed: u64) {
  set_time_limit(120s)
  has_bad_sectors = each(false, true)
  var rng = random.new(seed)
  timeline = random_timeline(edit rng)
  var model = Model { block_size: block, block_count, policy: random_policy(edit rng, timeline) }
  var volume = Volume.format(block, model.policy), cuts = 0
  Card.cut_power_after(rng.below(30))
  for _ in 0..120 {
    step = random_step(edit rng, timeline, block)
    before = copy model
    expected = model.predict(step, Moment.epoch())
    if not finishes(edit volume, step, expected) {
      cuts += 1
      expect volume.files() fails Problem.needs_mount
      steps = rng.below(3)
      _ = Card.recover(edit rng, model.policy, steps)
      volume = Volume.mount(model.policy)
      model = state_of(volume, states_after_cut(before, expected, model))
      Card.cut_power_after(rng.below(30))
    } else if has_bad_sectors and expected.refusal is none and rng.below(3) == 0 {
      // After any change, a sector of the label or the catalog may go bad.
      Card.restart(0)
      drawn = rng.below(card_places.first_block + 1)
      sector = if drawn < card_places.first_block { drawn } else { card_places.last_label }
      if rng.below(2) == 0 {
        Card.inner.damage(sector * sector_size + rng.below(sector_size))
      } else {
        Card.wear(sector, :unreadable)
      }

      volume = Volume.mount(model.policy)
      expect agrees(volume, model)
      Card.cut_power_after(rng.below(30))
    }
  }

  expect cuts > 0
}

test "worn blocks cost only their own room, and each fails one call at most" (seed: u64) {
  set_time_limit(120s)
  has_power_cuts = each(false, true)
  var rng = random.new(seed)
  per_block = 1 + rng.below(3)
  block_size = per_block * block
  timeline = random_timeline(edit rng)
  with Card = WornCard.new(card_of(block_count, block_size)) {
    var model = Model { block_size, block_count, policy: random_policy(edit rng, timeline) }
    var volume = Volume.format(block_size, model.policy), worn = Set<Int>()
    first_block = Places.of(block_count, block_size).first_block
    for _ in 0..120 {
      if rng.below(8) == 0 {
        offset = rng.below(block_count * per_block)
        Card.wear(first_block + offset, [Fault.refuses_writes, :fails_flush][rng.below(2)])
        worn.add(offset / per_block)
      }

      step = random_step(edit rng, timeline, block_size)
      before = copy model
      expected = model.predict(step, Moment.epoch())
      may_be_cut = has_power_cuts and rng.below(2) == 0
      if may_be_cut { Card.cut_power_after(rng.below(50)) }
      has_failed = not finishes(edit volume, step, expected)
      Card.restart_at_random(edit rng)
      if has_failed or rng.below(8) == 0 { volume = Volume.mount(model.policy) }
      if has_failed {
        // Without a power cut, the call has shed its layers, and then retired a block.
        bad_blocks = volume.usage().bad
        expect bad_blocks > before.bad_blocks or (may_be_cut and bad_blocks == before.bad_blocks)
        states: List<Model> = if may_be_cut {
          states_after_cut(before, expected, model)
        } else {
          [Model { ..before, files: expected.midway }]
        }

        model = state_of(volume, states.map(state => Model { ..state, bad_blocks }))
      }

      expect agrees(volume, model) and model.bad_blocks <= worn.size
    }

    // Filling the card finds every worn block, and shows that no sound one was lost.
    for file in model.files { volume.remove(file.name) }
    for number in 0..block_count {
      _ = volume.write("{number}", layers_of(number, [block_size]), on_day(0)) catch :card_failed {
        volume = Volume.mount()
      }

      if volume.usage().free == 0 { break }
    }

    expect volume.files().size == block_count - worn.size and volume.usage().free == 0
  }
}

// Returns how many sectors were written. The steps depend only on the seed.
fn run_with_bad_sector(seed: u64, is_worn: Bool) -> Int {
  var rng = random.new(seed)
  timeline = random_timeline(edit rng)
  with Card = WornCard.new(card_of(block_count)) {
    var model = Model { block_size: block, block_count, policy: Policy {} }
    var volume = Volume.format(block)
    sector = random_sector_outside_blocks(edit rng)
    fault = random_fault(edit rng)
    wears_at = rng.below(30)
    mounts_in_ten = [0, 1, 10][rng.below(3)]
    for number in 0..100 {
      if is_worn and number == wears_at { Card.wear(sector, fault) }
      if rng.below(10) < mounts_in_ten { volume = Volume.mount() }
      carry_on(edit volume, edit model, random_step(edit rng, timeline, block))
    }

    expect agrees(Volume.mount(), model)
    Card.sectors_written()
  }
}

test "no bad sector outside the blocks stops a change, or wears out the card" (seed: u64) {
  set_time_limit(120s)
  expect run_with_bad_sector(seed, is_worn: true) <= 2 * run_with_bad_sector(seed, is_worn: false)
}

test "no bad sector stops a format, unless it's stuck with another layout's label" (seed: u64) {
  set_time_limit(120s)
  var rng = random.new(seed)
  timeline = random_timeline(edit rng)
  old_block_size = (1 + rng.below(2)) * block
  var volume = Volume.format(old_block_size)
  for _ in 0..rng.below(40) {
    _ = perform(edit volume, random_step(edit rng, timeline, block)) catch _ {}
  }

  sector = random_sector_outside_blocks(edit rng)
  fault = random_fault(edit rng)
  Card.wear(sector, fault)
  is_label = card_places.labels().has(sector)

  // One that's cut short leaves the old volume, no volume or an empty one.
  with Card = Card.twin() {
    Card.cut_power_after(rng.below(30))
    _ = Volume.format(block) catch :card_failed {}
    Card.restart(u64(rng.below(1 << 32)))
    found = Volume.mount().files() catch problem {
      expect problem is :not_formatted
        or (problem is :card_failed and is_label and fault is :unreadable | :never_reads)
      []
    }

    expect found.is_empty() or found == volume.files()
  }

  is_stuck = fault is :refuses_writes | :ignores_writes | :fails_flush
  if is_label and is_stuck and old_block_size != block {
    expect Volume.format(block) fails Problem.card_failed
    expect Volume.mount().files() == volume.files()
    return
  }

  volume = Volume.format(block)
  var model = Model { block_size: block, block_count, policy: Policy {} }
  for _ in 0..30 {
    expect agrees(Volume.mount(), model)
    carry_on(edit volume, edit model, random_step(edit rng, timeline, block))
  }
}

test "a power cut costs no more if a sector outside the blocks was already bad" (seed: u64) {
  set_time_limit(120s)
  var rng = random.new(seed)
  timeline = random_timeline(edit rng)

  // Either one sector goes bad early in the run, or one does just before each call that's cut.
  wears_at: Int? = if rng.below(2) == 0 { rng.below(20) } else { none }
  var model = Model { block_size: block, block_count, policy: Policy {} }
  var volume = Volume.format(block)
  for number in 0..50 {
    step = random_step(edit rng, timeline, block)
    sector = random_sector_outside_blocks(edit rng)
    fault = random_fault(edit rng)
    if number == wears_at { Card.wear(sector, fault) }
    var twin = Card.twin()
    var mounted = with Card = edit twin { Volume.mount() }
    if wears_at is none { twin.wear(sector, fault) }
    cut_short(edit rng, edit twin, edit mounted, model, step)
    carry_on(edit volume, edit model, step)
  }
}

test "whatever a mount has shown survives a sector going bad" (seed: u64) {
  set_time_limit(120s)
  var rng = random.new(seed), card = WornCard.new(card_of(block_count))
  timeline = random_timeline(edit rng)
  var model = Model { block_size: block, block_count, policy: Policy {} }
  var volume = with Card = edit card { Volume.format(block) }
  for _ in 0..50 {
    step = random_step(edit rng, timeline, block)
    model = cut_short(edit rng, edit card, edit volume, model, step)
    with Card = card.twin() {
      Card.wear(random_sector_outside_blocks(edit rng), random_fault(edit rng))
      expect agrees(Volume.mount(), model)
    }
  }
}
