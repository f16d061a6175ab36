// A slow and plain volume, written from SPEC.md, README.md and NOTES.md. It calls nothing of the
// package's.

import thinfs { Policy, Shed, StormInfo, Tags, Usage }

pub data ModelFile { name: Text, tags: Tags, layers_given: Size, layers: List<List<u8>> }

pub data ModelStorm { name: Text, start: Moment, end: Moment?, rating: u8 }

pub data Model {
  block_size: Size,
  block_count: Size,
  policy: Policy,
  files: List<ModelFile> = [],
  storms: List<ModelStorm> = [],
  bad_blocks: Int = 0,
}

pub type Step =
  | write(ModelFile)
  | write_what_fits(ModelFile)
  | add_layer(Text, List<u8>)
  | set_pinned(Text, Bool)
  | set_storm(Text, u8)
  | remove(Text)
  | record_storm(ModelStorm)
  | forget_storm(Text)

// The layers of this file, from number `first` on.
pub data Added { name: Text, first: Size = 0 }

// What a step should do. `midway` is the files once it has shed layers, and before it adds any.
pub data Outcome {
  refusal: Text? = none,
  shed: List<Shed> = [],
  midway: List<ModelFile>,
  added: Added? = none,
}

// Takes the step, and returns what a volume should answer.
pub fn Model.predict(edit self, step: Step, now: Moment) -> Outcome {
  match step {
    :write(file) => @predict_write(file, now)
    :write_what_fits(file) => {
      var cut = copy file
      while not file.tags.is_pinned and cut.layers.size > 1 and not @could_fit(cut.layers) {
        _ = cut.layers.pop()
      }

      @predict_write(cut, now)
    }
    :add_layer(name, bytes) => @predict_layer(name, bytes, now)
    :set_pinned(name, _) | :set_storm(name, _) | :remove(name) => {
      outcome = Outcome { midway: @files }
      at = @find(name) else return Outcome { ..outcome, refusal: "no_such_file" }
      if step is :set_pinned(_, is_pinned) { @files[at].tags.is_pinned = is_pinned }
      if step is :set_storm(_, storm) { @files[at].tags.storm = storm }
      if step is :remove(_) { _ = @files.remove(at) }
      outcome
    }
    :record_storm(storm) => Outcome { refusal: @predict_storm(storm), midway: @files }
    :forget_storm(name) => {
      refusal: Text? = if @storms.any(storm => storm.name == name) { none } else { "no_such_storm" }

      @storms.retain(storm => storm.name != name)
      Outcome { refusal, midway: @files }
    }
  }
}

// Returns the refusal, if there is one.
fn Model.predict_storm(edit self, storm: ModelStorm) -> Text? {
  if storm.name.size > 64 { return "name_too_long" }
  if storm.end is some(end) and end < storm.start { return "ends_before_start" }
  others = @storms.filter(other => other.name != storm.name)
  if others.size == @block_count / 8 { return "too_many_storms" }
  @storms = others + [storm]
  none
}

fn Model.predict_write(edit self, file: ModelFile, now: Moment) -> Outcome {
  if @find(file.name) is not none { return Outcome { refusal: "name_taken", midway: @files } }

  if not @could_fit(file.layers) {
    refusal = "no_room: {@blocks_in(file.layers)} > {@available_blocks()}"
    return Outcome { refusal, midway: @files }
  }

  shed = @make_room(file.layers, now)
  outcome = Outcome { shed, midway: @files, added: Added { name: file.name } }
  @files.push(file)
  outcome
}

fn Model.predict_layer(edit self, name: Str, bytes: List<u8>, now: Moment) -> Outcome {
  at = @find(name) else return Outcome { refusal: "no_such_file", midway: @files }
  number = @files[at].layers_given
  if @files[at].layers.size < number {
    return Outcome { refusal: "missing_layers", midway: @files }
  }

  needed = @blocks_in([bytes])
  available = @available_blocks(growing: name)
  if needed > available {
    return Outcome { refusal: "no_room: {needed} > {available}", midway: @files }
  }

  shed = @make_room([bytes], now, growing: name)
  outcome = Outcome { shed, midway: @files, added: Added { name, first: number } }
  @files[at].layers.push(bytes)
  @files[at].layers_given += 1
  outcome
}

pub fn Model.usage(self) -> Usage {
  free = @free_blocks()
  Usage {
    block_size: @block_size,
    total: @block_count,
    free,
    sheddable: @available_blocks() - free,
    bad: @bad_blocks,
  }
}

pub fn Model.find(self, name: Str) -> Int? { @files.find_where(file => file.name == name) }

fn Model.free_blocks(self) -> Int {
  @block_count - @bad_blocks - @files.sum(file => @blocks_in(file.layers))
}

// The blocks that essential layers, pinned files and retired blocks leave. A file that's `growing`
// by a layer keeps its others, or it would have a gap.
fn Model.available_blocks(self, growing: Str? = none) -> Int {
  @block_count - @bad_blocks - @files.sum(file => {
    keeps_all = file.tags.is_pinned or growing == file.name
    @blocks_in(if keeps_all { file.layers[..] } else { file.layers[..1] })
  })
}

fn Model.could_fit(self, layers: [List<u8>]) -> Bool { @blocks_in(layers) <= @available_blocks() }

fn Model.make_room(edit self, layers: [List<u8>], now: Moment, growing: Str? = none) -> List<Shed> {
  var shed = List<Shed>()
  while @free_blocks() < @blocks_in(layers) {
    eligible = @files.filter(
      file => not file.tags.is_pinned and file.layers.size > 1 and growing != file.name
    )
    storms = @listed_storms()
    first = eligible.min_by(file => {
      (storms.any(storm => is_in_pair(file, storm)), @value(file, storms, now))
    })

    name = copy (first else panic("they could fit")).name
    edit file = @files[@find(name) else panic("it's one of the files")]
    _ = file.layers.pop()
    shed.push(Shed { name, layer: file.layers.size })
  }

  shed
}

pub fn Model.listed_storms(self) -> List<StormInfo> {
  surveys = @files.filter(is_full_survey).sorted_by(survey => survey.tags.taken)
  @storms.sorted_by(storm => (storm.start, storm.name.bytes)).map(storm => {
    ModelStorm { name, start, end, rating } = storm
    before = surveys.last_where(survey => survey.tags.taken < start)?.name
    after = surveys.first_where(survey => end is some(last) and survey.tags.taken > last)?.name
    StormInfo { name, start, end, rating, before, after }
  })
}

fn is_in_pair(file: ModelFile, storm: StormInfo) -> Bool {
  storm.before == file.name or storm.after == file.name
}

fn rating_of(file: ModelFile, storms: [StormInfo]) -> u8 {
  var rating = file.tags.storm
  for storm in storms {
    is_outside = file.tags.taken < storm.start or (storm.end is some(end) and file.tags.taken > end)
    if not is_outside or is_in_pair(file, storm) { rating = max(rating, storm.rating) }
  }

  rating
}

// The value of a file's finest layer, in whole seconds.
fn Model.value(self, file: ModelFile, storms: [StormInfo], now: Moment) -> Int {
  distance = min(@distance(file), @policy.max_distance.seconds())
  age = now.seconds() - file.tags.taken.seconds()
  @policy.storm_credit.seconds() * rating_of(file, storms)
    + distance * @policy.distance_weight
    - @policy.layer_penalty.seconds() * (file.layers.size - 1)
    - age
}

fn is_full_survey(file: ModelFile) -> Bool {
  file.tags.is_survey and file.layers_given > 1 and file.layers.size == file.layers_given
}

fn Model.distance(self, file: ModelFile) -> Int {
  furthest = @policy.max_distance.seconds()
  surveys = @files.filter(is_full_survey).sorted_by(survey => survey.tags.taken)
  times = surveys.map(survey => survey.tags.taken.seconds())
  at = surveys.find_where(survey => survey.name == file.name) else {
    return times.map(time => (time - file.tags.taken.seconds()).abs()).min() else furthest
  }

  if 0 < at < times.size - 1 { times[at + 1] - times[at - 1] } else { furthest }
}

fn Model.blocks_in(self, layers: [List<u8>]) -> Int {
  layers.sum(layer => if layer.is_empty() { 1 } else { layer.size.ceil_div(@block_size) })
}
