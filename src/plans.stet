// The developer's plan: which presets to render, and under what conditions.
import json { Json }
import ./audio { Audio, Frames }
import ./compare { Standard }
import ./setups { Change, Chunks, ChunkSize, Setup }
import ./wav

pub type Name = Text where not it.is_blank(), "can't be blank"
pub type Presets = List<Preset> where it.size > 0, "can't be empty"
pub type Tolerance = F64 where 0.0 <= it < 1.0, "must be at least 0, and below 1"

pub data Preset { name: Name, controls: Map<Text, F64> = Map() }

// The plan as it's written. README.md describes each field.
data PlanFile is Json {
  presets: Presets = [Preset { name: "default" }],
  chunks: List<Chunks> = [[1], [64], [441], [4096], [480, 1, 127, 1024]],
  changes: List<List<Change>> = [],
  reloads: List<List<Frames>>? = none,
  reference_chunk: ChunkSize = 512,
  tail: Frames? = none,
  tolerance: Tolerance = 0.00001,
}

pub data Plan {
  presets: List<Preset>,
  setups: List<Setup>,  // for each preset, including the references
  plain_chunk: ChunkSize,
  standard: Standard,
}

pub data Invalid { message: Text }

pub fn parse(text: [u8], input: Audio) -> Plan {
  // Renders are judged as the plan says, over the whole input and the whole tail.
  claim if succeeds {
    json.decode_strict<PlanFile>(text) returns written
      and identical(result.standard.tolerance, written.tolerance)
      and result.standard.frames == input.frames() + (written.tail else input.rate)
      and result.plain_chunk == written.reference_chunk
  }

  file = json.decode_strict<PlanFile>(text) catch e { fail Invalid { message: "{e}" } }
  frames = input.frames() + (file.tail else input.rate)
  if frames > wav.max_samples / input.channels {
    fail Invalid { message: "the input and its tail are too long for a WAV file" }
  }

  if frames == 0 {
    fail Invalid { message: "the input and its tail are both empty" }
  }

  var names = Set<Text>()
  for preset in file.presets {
    if not names.add(preset.name) {
      fail Invalid { message: "two presets are named {preset.name}" }
    }
  }

  reloads: List<List<Frames>> = file.reloads else [[input.frames() / 2]]
  for points in reloads {
    for at in points { check_position("a reload", at, frames) }
  }

  for list in file.changes {
    for change in list { check_position("a change", change.at, frames) }
  }

  Plan {
    presets: file.presets,
    setups: combinations(file.reference_chunk, file.chunks, file.changes, reloads),
    plain_chunk: file.reference_chunk,
    standard: Standard { frames, tail_start: input.frames(), tolerance: file.tolerance },
  }
}

// An event that never happens would pass without testing anything.
fn check_position(event: Str, at: Frames, frames: Frames) {
  if at >= frames {
    fail Invalid { message: "{event} at {at} is past the last sample, which is {frames - 1}" }
  }
}

// Returns each combination once. Every condition is also tried in its plain form.
fn combinations(
  plain_chunk: ChunkSize,
  take chunkings: List<Chunks>,
  take change_lists: List<List<Change>>,
  take reload_lists: List<List<Frames>>,
) -> List<Setup> {
  chunkings.insert(0, [plain_chunk])
  change_lists.insert(0, [])
  reload_lists.insert(0, [])
  for edit changes in change_lists { changes.sort_by(change => change.at) }
  for edit reloads in reload_lists { reloads.sort() }

  var by_key = Map<Text, Setup>()
  for changes in change_lists {
    for reloads in reload_lists {
      for chunks in chunkings {
        setup = Setup { chunks, changes, reloads }
        by_key[setup.key()] = setup
      }
    }
  }

  by_key.values()
}
