// The ways in which a host may feed an effect, and how to make one simpler.
import json { Json }
import ./audio { Frames }

pub type ChunkSize = Int where 1 <= it <= 0xFFFF_FFFF

// The host uses these sizes in turn, and then starts over.
pub type Chunks = List<ChunkSize> where it.size > 0, "can't be empty"

pub data Change { at: Frames, control: Text, value: F64 }

pub data Setup is Json {
  chunks: Chunks,
  changes: List<Change> = [],
  reloads: List<Frames> = [],
  // A cut ends the chunk that it falls in, as a reload does, but nothing is saved or loaded.
  cuts: List<Frames> = [],
  end: Size = 0,  // how far the chunk sizes are spelled out, if there are cuts
} where not cuts.is_empty() or end == 0

pub table Condition | title: Str {
  chunks            | "chunk size"
  reloads           | "save and reload"
  changes           | "control changes"
}

// Control changes are meant to alter the sound, so a setup's reference keeps them.
pub fn Setup.reference(self, plain_chunk: ChunkSize) -> Setup {
  Setup { chunks: [plain_chunk], changes: @changes }
}

pub fn Setup.is_reference(self, plain_chunk: ChunkSize) -> Bool {
  claim result == (@chunks == [plain_chunk] and @reloads.is_empty() and @cuts.is_empty())

  @weight(:chunks, plain_chunk) == 0 and @reloads.is_empty()
}

// How far one condition is from the plainest playback, which has chunks of `plain_chunk` and
// nothing else.
fn Setup.weight(self, condition: Condition, plain_chunk: ChunkSize) -> Size {
  match condition {
    :chunks => @pattern_weight(plain_chunk) + @cuts.size
    :reloads => @reloads.size
    :changes => @changes.size
  }
}

fn Setup.pattern_weight(self, plain_chunk: ChunkSize) -> Size {
  if @chunks.size == 1 and @chunks[0] == plain_chunk { 0 } else { @chunks.size }
}

// Fewer items are simpler. Of two setups with as many, one with no cut is the simpler.
pub fn Setup.complexity(self, plain_chunk: ChunkSize) -> Int {
  items =
    @weight(:chunks, plain_chunk) + @weight(:reloads, plain_chunk) + @weight(:changes, plain_chunk)
  2 * items + if @cuts.is_empty() { 0 } else { 1 }
}

pub fn Setup.conditions(self, plain_chunk: ChunkSize) -> List<Condition> {
  Condition.all.filter(condition => @weight(condition, plain_chunk) > 0)
}

// Whether it has no condition that `other` lacks, and is at least as simple.
pub fn Setup.is_as_plain_as(self, other: Setup, plain_chunk: ChunkSize) -> Bool {
  @complexity(plain_chunk) <= other.complexity(plain_chunk) and Condition.all.all(condition => {
    @weight(condition, plain_chunk) == 0 or other.weight(condition, plain_chunk) > 0
  })
}

// Identifies a setup in a Map, and breaks ties in a sort.
pub fn Setup.key(self) -> Text { json.encode(self) }

// A stretch of one of a setup's lists, to be left out. The list for chunk size is the pattern,
// followed by the cuts.
pub data Omission { condition: Condition, from: Size, to: Size } where from < to

// Lists what's worth leaving out. For each condition that's the whole list, then its halves, and so
// on down to single items. Control changes come last, since leaving one out needs a new reference.
pub fn Setup.omissions(self, plain_chunk: ChunkSize) -> List<Omission> {
  var omissions = List<Omission>()
  for condition in Condition.all {
    size = @weight(condition, plain_chunk)
    var width = size
    while width > 0 {
      for from in 0..size by width {
        omissions.push(Omission { condition, from, to: min(from + width, size) })
      }

      width = if width == 1 { 0 } else { width.ceil_div(2) }
    }
  }

  omissions
}

pub fn Setup.without(self, omission: Omission, plain_chunk: ChunkSize) -> Setup {
  require omission.to <= @weight(omission.condition, plain_chunk)
  claim result.complexity(plain_chunk) < @complexity(plain_chunk)

  match omission.condition {
    :chunks => {
      sizes = @pattern_weight(plain_chunk)
      rest = @chunks[..min(omission.from, sizes)] + @chunks[min(omission.to, sizes)..]
      cuts = @cuts[..max(omission.from - sizes, 0)] + @cuts[max(omission.to - sizes, 0)..]
      chunks: Chunks = if rest.is_empty() { [plain_chunk] } else { rest }
      Setup { ..self, chunks, cuts, end: if cuts.is_empty() { 0 } else { @end } }
    }
    :reloads => Setup { ..self, reloads: omission.apply(@reloads) }
    :changes => Setup { ..self, changes: omission.apply(@changes) }
  }
}

fn Omission.apply<T: Copy>(self, items: [T]) -> List<T> { items[..@from] + items[@to..] }

pub fn Setup.loses_condition_by(self, omission: Omission, plain_chunk: ChunkSize) -> Bool {
  omission.to - omission.from == @weight(omission.condition, plain_chunk)
}

// Leaves out the whole of a condition. Returns none if the setup doesn't have it.
pub fn Setup.without_any(self, condition: Condition, plain_chunk: ChunkSize) -> Setup? {
  size = @weight(condition, plain_chunk)
  if size == 0 { return none }
  @without(Omission { condition, from: 0, to: size }, plain_chunk)
}

// Turns every reload into a cut. `end` is the length of the render, with its latency.
pub fn Setup.with_reloads_as_cuts(self, end: Size) -> Setup {
  require not @reloads.is_empty()

  Setup { chunks: @chunks, changes: @changes, cuts: @cuts + @reloads, end }
}

// The sizes that a renderer is given. It knows nothing of cuts, so with those every chunk is
// listed.
pub fn Setup.sizes(self) -> Chunks {
  claim if @cuts.is_empty() { result == @chunks } else { result.sum() >= @end }

  if @cuts.is_empty() { return @chunks }
  cuts = @cuts.sorted()
  var sizes = List<ChunkSize>(), at = 0, next = 0
  loop {
    invariant at == sizes.sum()

    while next < cuts.size and cuts[next] <= at { next += 1 }
    whole = @chunks[sizes.size % @chunks.size]
    size = if cuts.get(next) is some(cut) { min(whole, cut - at) } else { whole }
    sizes.push(size)
    at += size
    if at >= @end { return sizes }
  }
}

pub fn Setup.describe(self) -> Text {
  var parts: List<Text> = ["chunks of {@chunks.map(size => "{size}").join(", ")}"]
  for change in @changes { parts.push("{change.control}={change.value} at {change.at}") }
  for at in @reloads { parts.push("reload at {at}") }
  for at in @cuts { parts.push("cut at {at}") }
  parts.join("; ")
}
