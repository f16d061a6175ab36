// Long runs of random calls on a small card, which has to agree with the model after each one.

import random { Rng }
import thinfs { BlockSize, Policy, Problem, Volume }
import thinfs/card { Card, sector_size }
import ./helpers { block, card_of, layers_of, on_day }
import ./model { Model, ModelFile, Step }
import ./random_steps { random_policy, random_step, random_timeline }
import ./sector_watch { SectorWatch }
import ./worn_card { Fault, WornCard, distinct_faults }

const block_count = 48

with Card = card_of(block_count)

fn perform(edit volume: Volume, step: Step) -> List<thinfs.Shed> {
  match step {
    :write(file) => return volume.write(file.name, file.layers, file.tags).shed
    :write_what_fits(file) => return volume.write_what_fits(file.name, file.layers, file.tags).shed
    :add_layer(name, bytes) => return volume.add_layer(name, bytes).shed
    :set_pinned(name, is_pinned) => volume.set_pinned(name, is_pinned)
    :set_storm(name, storm) => volume.set_storm(name, storm)
    :remove(name) => volume.remove(name)
    :record_storm(storm) => volume.record_storm(storm.name, storm.start, storm.end, storm.rating)
    :forget_storm(name) => volume.forget_storm(name)
  }

  []
}

fn refusal_of(problem: Problem) -> Text {
  match problem {
    :no_room(short) => "no_room: {short.needed} > {short.available}"
    :name_taken => "name_taken"
    :no_such_file => "no_such_file"
    :name_too_long => "name_too_long"
    :ends_before_start => "ends_before_start"
    :too_many_storms => "too_many_storms"
    :no_such_storm => "no_such_storm"
    :missing_layers => "missing_layers"
    else => "{problem}"
  }
}

fn read_all(volume: Volume) -> List<ModelFile> {
  volume.files().map(info => {
    ModelFile {
      name: info.name,
      tags: info.tags,
      layers_given: info.layers_given,
      layers: volume.read(info.name),
    }
  })
}

fn run_beside_model(edit rng: Rng, block_size: BlockSize) {
  timeline = random_timeline(edit rng)
  var model = Model { block_size, block_count, policy: random_policy(edit rng, timeline) }
  var volume = Volume.format(block_size, model.policy), watch = SectorWatch.new(model)
  for hour in 0..120 {
    step = random_step(edit rng, timeline, block_size)
    expected = model.predict(step, Moment.epoch() + hour * 1h)
    written = Card.sectors_written
    var refusal: Text? = none
    shed = perform(edit volume, step) catch e {
      refusal = refusal_of(e)
      []
    }

    expect refusal == expected.refusal and shed == expected.shed
    expect refusal is none or Card.sectors_written == written
    if rng.below(8) == 0 {
      model.policy = random_policy(edit rng, timeline)
      volume = Volume.mount(model.policy)
    }

    watch.look(model, expected.added)
    expect read_all(volume) == model.files and volume.storms() == model.listed_storms()
    expect volume.usage() == model.usage()
  }
}

test "a volume agrees with the model, and never writes over a layer that's kept" (seed: u64) {
  set_time_limit(120s)
  var rng = random.new(seed)
  block_size = (1 + rng.below(3)) * block
  with Card = card_of(block_count, block_size) { run_beside_model(edit rng, block_size) }
}

test "power cuts and bad sectors lose no finished call, and leave no half of a file" (seed: u64) {
  set_time_limit(120s)
  has_bad_sectors = each(false, true)
  var rng = random.new(seed)
  timeline = random_timeline(edit rng)
  var model = Model { block_size: block, block_count, policy: random_policy(edit rng, timeline) }
  var volume = Volume.format(block, model.policy), cuts = 0
  Card.cut_power_after(rng.below(30))
  for _ in 0..120 {
    step = random_step(edit rng, timeline, block)
    before = copy model.files
    storms_before = copy model.storms
    expected = model.predict(step, Moment.epoch())
    var was_cut = false
    _ = perform(edit volume, step) catch e {
      was_cut = e is :card_failed
      expect was_cut or refusal_of(e) == expected.refusal
      []
    }

    // After any change, a sector of the label or the catalog may go bad.
    if has_bad_sectors and not was_cut and expected.refusal is none and rng.below(3) == 0 {
      Card.restart(0)
      last = Card.sector_count() - 1
      drawn = rng.below(Card.sector_count() - block_count)
      sector = if drawn < last - block_count { drawn } else { last }
      if rng.below(2) == 0 {
        Card.damage(sector * sector_size + rng.below(sector_size))
      } else {
        Card.make_unreadable(sector)
      }

      volume = Volume.mount(model.policy)
      expect read_all(volume) == model.files and volume.storms() == model.listed_storms()
      Card.cut_power_after(rng.below(30))
    }

    if not was_cut { continue }
    cuts += 1
    expect volume.files() fails Problem.needs_mount

    // The power may fail again during the first mount.
    Card.restart(u64(rng.below(1 << 32)))
    Card.cut_power_after(rng.below(3))
    { _ = Volume.mount(model.policy) } catch e { expect e is :card_failed }
    Card.restart(u64(rng.below(1 << 32)))
    volume = Volume.mount(model.policy)

    // A write that was cut short may have shed its layers already.
    found = read_all(volume)
    expect found == before or found == expected.midway or found == model.files
    model.files = found
    if volume.storms() != model.listed_storms() { model.storms = storms_before }
    expect volume.storms() == model.listed_storms()
    expect volume.usage() == model.usage()
    Card.cut_power_after(rng.below(30))
  }

  expect cuts > 0
}

test "worn blocks cost only their own room, and each fails one call at most" (seed: u64) {
  set_time_limit(120s)
  has_power_cuts = each(false, true)
  var rng = random.new(seed)
  per_block = 1 + rng.below(3)
  block_size = per_block * block
  timeline = random_timeline(edit rng)
  with Card = WornCard.new(card_of(block_count, block_size)) {
    var model = Model { block_size, block_count, policy: random_policy(edit rng, timeline) }
    var volume = Volume.format(block_size, model.policy), worn = Set<Int>()
    first_block_sector = SectorWatch.new(model).first_block_sector
    for _ in 0..120 {
      if rng.below(8) == 0 {
        offset = rng.below(block_count * per_block)
        Card.wear(first_block_sector + offset, [Fault.refuses_writes, :fails_flush][rng.below(2)])
        worn.add(offset / per_block)
      }

      step = random_step(edit rng, timeline, block_size)
      before = copy model.files
      storms_before = copy model.storms
      expected = model.predict(step, Moment.epoch())
      may_be_cut = has_power_cuts and rng.below(2) == 0
      if may_be_cut { Card.cut_power_after(rng.below(50)) }
      var refusal: Text? = none, has_failed = false
      shed = perform(edit volume, step) catch e {
        has_failed = e is :card_failed
        refusal = refusal_of(e)
        []
      }

      Card.restart(u64(rng.below(1 << 32)))
      if has_failed or rng.below(8) == 0 { volume = Volume.mount(model.policy) }
      found = read_all(volume)
      if has_failed {
        expect found == expected.midway
          or (may_be_cut and (found == before or found == model.files))
        model.files = copy found
        if may_be_cut and volume.storms() != model.listed_storms() { model.storms = storms_before }
        retired = model.free_blocks() - volume.usage().free
        expect retired > 0 or (may_be_cut and retired == 0)
        model.bad_blocks += retired
      } else {
        expect refusal == expected.refusal and shed == expected.shed
      }

      expect found == model.files and volume.usage() == model.usage()
      expect volume.storms() == model.listed_storms()
      expect model.bad_blocks <= worn.size
    }

    // Filling the card finds every worn block, and shows that no sound one was lost.
    for file in model.files { volume.remove(file.name) }
    for number in 0..block_count {
      _ = volume.write("{number}", layers_of(number, [block_size]), on_day(0)) catch :card_failed {
        volume = Volume.mount()
      }

      if volume.usage().free == 0 { break }
    }

    expect volume.files().size == block_count - worn.size and volume.usage().free == 0
  }
}

// Half are where a copy of the label or of the catalog starts.
fn random_sector_outside_blocks(edit rng: Rng) -> Size {
  last = Card.sector_count() - 1
  front = last - block_count
  if rng.below(2) == 0 { rng.below(front) } else { [0, 1, 2, 1 + front / 2, last][rng.below(5)] }
}

fn agrees(volume: Volume, model: Model) -> Bool {
  read_all(volume) == model.files
    and volume.storms() == model.listed_storms()
    and volume.usage() == model.usage()
}

// Takes a step in both. After `card_failed`, a mount and one repeat have to be enough.
fn carry_on(edit volume: Volume, edit model: Model, step: Step) {
  expected = model.predict(step, Moment.epoch())
  _ = perform(edit volume, step) catch e {
    if e is :card_failed {
      volume = Volume.mount(model.policy)
      if not agrees(volume, model) { _ = perform(edit volume, step) }
    } else {
      expect refusal_of(e) == expected.refusal
    }
  }

  expect agrees(volume, model)
}

// Returns how many sectors were written. The steps depend only on the seed.
fn run_with_bad_sector(seed: u64, is_worn: Bool) -> Int {
  var rng = random.new(seed)
  timeline = random_timeline(edit rng)
  with Card = WornCard.new(card_of(block_count)) {
    var model = Model { block_size: block, block_count, policy: Policy {} }
    var volume = Volume.format(block)
    sector = random_sector_outside_blocks(edit rng)
    fault = distinct_faults[rng.below(distinct_faults.size)]
    wears_at = rng.below(30)
    mounts_in_ten = [0, 1, 10][rng.below(3)]
    for number in 0..100 {
      if is_worn and number == wears_at { Card.wear(sector, fault) }
      if rng.below(10) < mounts_in_ten { volume = Volume.mount() }
      carry_on(edit volume, edit model, random_step(edit rng, timeline, block))
    }

    expect agrees(Volume.mount(), model)
    Card.sectors_written()
  }
}

test "no bad sector outside the blocks stops a change, or wears out the card" (seed: u64) {
  set_time_limit(120s)
  expect run_with_bad_sector(seed, is_worn: true) <= 2 * run_with_bad_sector(seed, is_worn: false)
}

test "no bad sector stops a format, unless it's stuck with another layout's label" (seed: u64) {
  set_time_limit(120s)
  var rng = random.new(seed)
  timeline = random_timeline(edit rng)
  with Card = WornCard.new(card_of(block_count)) {
    old_block_size = (1 + rng.below(2)) * block
    var volume = Volume.format(old_block_size)
    for _ in 0..rng.below(40) {
      _ = perform(edit volume, random_step(edit rng, timeline, block)) catch _ {}
    }

    sector = random_sector_outside_blocks(edit rng)
    fault = distinct_faults[rng.below(distinct_faults.size)]
    Card.wear(sector, fault)
    is_label = sector < 2 or sector == Card.sector_count() - 1

    // One that's cut short leaves the old volume, no volume or an empty one.
    with Card = Card.twin() {
      Card.cut_power_after(rng.below(30))
      _ = Volume.format(block) catch :card_failed {}
      Card.restart(u64(rng.below(1 << 32)))
      found = Volume.mount().files() catch problem {
        expect problem is :not_formatted
          or (problem is :card_failed and is_label and fault is :unreadable | :never_reads)
        []
      }

      expect found.is_empty() or found == volume.files()
    }

    is_stuck = fault is :refuses_writes | :ignores_writes | :fails_flush
    if is_label and is_stuck and old_block_size != block {
      expect Volume.format(block) fails Problem.card_failed
      expect Volume.mount().files() == volume.files()
      return
    }

    volume = Volume.format(block)
    var model = Model { block_size: block, block_count, policy: Policy {} }
    for _ in 0..30 {
      expect agrees(Volume.mount(), model)
      carry_on(edit volume, edit model, random_step(edit rng, timeline, block))
    }
  }
}

// Cuts the power somewhere in a step, and perhaps in the next mount. Expects no more to be lost
// than on a sound card, and returns the model of what a mount then shows.
fn cut_short(
  edit rng: Rng,
  edit card: WornCard,
  edit volume: Volume,
  before: Model,
  step: Step,
) -> ignorable Model {
  var after = copy before
  expected = after.predict(step, Moment.epoch())
  with Card = edit card {
    Card.cut_power_after(rng.below([10, 30, 90][rng.below(3)]))
    var was_cut = false
    _ = perform(edit volume, step) catch e { was_cut = e is :card_failed }
    Card.restart(u64(rng.below(1 << 32)))
    Card.cut_power_after(rng.below([8, 60][rng.below(2)]))
    volume = Volume.mount() catch :card_failed {
      Card.restart(u64(rng.below(1 << 32)))
      Volume.mount()
    }

    Card.restart(u64(rng.below(1 << 32)))
    if agrees(volume, after) { return after }
    expect was_cut
    if agrees(volume, before) { return before }
    midway = Model { ..before, files: expected.midway }
    expect agrees(volume, midway)
    midway
  }
}

test "a power cut costs no more if a sector outside the blocks was already bad" (seed: u64) {
  set_time_limit(120s)
  var rng = random.new(seed)
  timeline = random_timeline(edit rng)

  // Either one sector goes bad early in the run, or one does just before each call that's cut.
  wears_at: Int? = if rng.below(2) == 0 { rng.below(20) } else { none }
  with Card = WornCard.new(card_of(block_count)) {
    var model = Model { block_size: block, block_count, policy: Policy {} }
    var volume = Volume.format(block)
    for number in 0..50 {
      step = random_step(edit rng, timeline, block)
      sector = random_sector_outside_blocks(edit rng)
      fault = distinct_faults[rng.below(distinct_faults.size)]
      if number == wears_at { Card.wear(sector, fault) }
      var twin = Card.twin()
      var mounted = with Card = edit twin { Volume.mount() }
      if wears_at is none { twin.wear(sector, fault) }
      cut_short(edit rng, edit twin, edit mounted, model, step)
      carry_on(edit volume, edit model, step)
    }
  }
}

test "whatever a mount has shown survives a sector going bad" (seed: u64) {
  set_time_limit(120s)
  var rng = random.new(seed), card = WornCard.new(card_of(block_count))
  timeline = random_timeline(edit rng)
  var model = Model { block_size: block, block_count, policy: Policy {} }
  var volume = with Card = edit card { Volume.format(block) }
  for _ in 0..50 {
    step = random_step(edit rng, timeline, block)
    model = cut_short(edit rng, edit card, edit volume, model, step)
    with Card = card.twin() {
      Card.wear(
        random_sector_outside_blocks(edit rng),
        distinct_faults[rng.below(distinct_faults.size)],
      )
      expect agrees(Volume.mount(), model)
    }
  }
}
