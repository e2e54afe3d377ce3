fn plan_of(text: Str, frames: Size = 100) -> Plan {
  parse(text, Audio { rate: 50, channels: 1, samples: List.filled(frames, F32(0.5)) })
}

fn refusal(text: Str, frames: Size = 100) -> Text {
  _ = plan_of(text, frames) catch e { return e.message }
  "accepted"
}

test "an empty plan tries six chunkings, with and without a reload, and a second of tail" {
  plan = plan_of(`{}`)
  expect plan.presets.map(preset => preset.name) == ["default"]
  expect plan.standard == Standard { frames: 150, tail_start: 100, tolerance: 0.00001 }
  expect plan.setups.size == 12
  expect plan.setups[11].describe() == "chunks of 480, 1, 127, 1024; reload at 50"
}

test "every combination is tried once" {
  plan = plan_of(
    `{"reference_chunk": 8, "chunks": [[3], [8], [3]], "reloads": [[9, 2], [2, 9], []],`
      + `"changes": [[{"at": 5, "control": "mix", "value": 1}]]}`
  )
  expect plan.setups.map(setup => setup.describe()) == [
    "chunks of 8",
    "chunks of 3",
    "chunks of 8; reload at 2; reload at 9",
    "chunks of 3; reload at 2; reload at 9",
    "chunks of 8; mix=1 at 5",
    "chunks of 3; mix=1 at 5",
    "chunks of 8; mix=1 at 5; reload at 2; reload at 9",
    "chunks of 3; mix=1 at 5; reload at 2; reload at 9",
  ]
}

// Setups with one key would share a render, so one of them would never be tried.
test "setups that differ in any one detail are all tried, each with a key of its own" {
  plan = plan_of(
    `{"reference_chunk": 8, "chunks": [[1, 2], [2, 1], [12], [1, 2, 2], [8, 1]],`
      + `"reloads": [[1], [2], [1, 2], [12], [1, 1]], "changes": [`
      + `[{"at": 1, "control": "a", "value": 1}], [{"at": 2, "control": "a", "value": 1}],`
      + `[{"at": 1, "control": "A", "value": 1}], [{"at": 1, "control": "a", "value": 1.000000001}],`
      + `[{"at": 1, "control": "a", "value": 1}, {"at": 1, "control": "a", "value": 2}],`
      + `[{"at": 1, "control": "a", "value": 2}, {"at": 1, "control": "a", "value": 1}]]}`
  )
  expect Set.of(plan.setups.map(setup => setup.key())).size == 6 * 6 * 7
  expect plan.setups.count(setup => setup.is_reference(8)) == 7
}

test "changes are put in time order, and ties keep the order they were written in" {
  plan = plan_of(
    `{"chunks": [], "reloads": [], "changes": [[{"at": 5, "control": "b", "value": 2},`
      + `{"at": 5, "control": "a", "value": 1}, {"at": 0, "control": "c", "value": 3}]]}`
  )
  expect plan.setups[1].describe() == "chunks of 512; c=3 at 0; b=2 at 5; a=1 at 5"
}

test "a mistake in the plan is named" {
  expect refusal(`{"presets": [{"name": "a"}, {"name": "a"}]}`) == "two presets are named a"
  expect refusal(`{"reloads": [[149]]}`) == "accepted"
  expect refusal(`{"reloads": [[150]]}`) == "a reload at 150 is past the last sample, which is 149"
  expect refusal(`{"changes": [[{"at": 150, "control": "a", "value": 1}]]}`)
    .starts_with("a change at 150")
  expect refusal(`{"changes": [[{"at": 1, "control": "a", "value": 1e999}]]}`).contains("value")
  expect refusal(`{"tail": 4294967295}`) == "the input and its tail are too long for a WAV file"
  expect refusal(`{"tail": 0}`, frames: 0) == "the input and its tail are both empty"
  expect refusal(`{"presets": []}`).contains("can't be empty")
  expect refusal(`{"chunks": [[]]}`).contains("can't be empty")
  expect refusal(`{"chunks": [[0]]}`).contains("chunks[0][0]")
  expect refusal(`{"tolerance": -1}`).contains("at least 0")
  expect refusal(`{"chunk": [[1]]}`).contains("chunk")
}
