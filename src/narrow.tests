import ./setups { Change }

const click = Problem { symptom: :click, detail: "" }

fn changes(count: Size) -> List<Change> {
  List.filled_by(count, at => Change { at, control: "gain", value: 0.5 })
}

fn busy() -> Setup {
  Setup { chunks: [7, 1, 300], changes: changes(3), reloads: [10, 20] }
}

fn narrowed(setup: Setup, clicks: fn(Setup) -> Bool) -> Setup {
  simplest(Finding { setup, problem: click }, 512, tried => if clicks(tried) {
    click
  } else {
    none
  }).setup
}

test "only the conditions that matter are left" {
  expect narrowed(busy(), setup => setup.chunks.has(1)).describe() == "chunks of 1"
  expect narrowed(busy(), setup => setup.reloads.has(20)).describe()
    == "chunks of 512; reload at 20"
  expect narrowed(busy(), _ => true).conditions(512).is_empty()
}

test "conditions that only fail together are kept together" {
  setup = narrowed(busy(), tried => {
    tried.chunks.has(7) and tried.chunks.has(300) and tried.changes.any(change => change.at == 1)
  })

  expect setup.describe() == "chunks of 7, 300; gain=0.5 at 1"
  expect setup.conditions(512) == [:chunks, :changes]
}

test "another symptom isn't followed" {
  found = Finding { setup: busy(), problem: click }
  expect simplest(found, 512, _ => Problem { symptom: :crash, detail: "" }) == found
}

test "one change is found among a thousand by halving" {
  var renders = 0
  setup = narrowed(Setup { chunks: [512], changes: changes(1000) }, tried => {
    renders += 1
    tried.changes.any(change => change.at == 617)
  })

  expect setup.describe() == "chunks of 512; gain=0.5 at 617" and renders <= 31
}

test "whatever fails, no one reload can be left out of the answer" (failing: u32) {
  start = Setup { chunks: [512], reloads: [1, 2, 4, 8, 16] }
  answer = narrowed(start, setup => ((failing >> setup.reloads.sum()) & 1) == 1)
  left = answer.reloads.sum()
  expect answer == start or ((failing >> left) & 1) == 1
  for at in answer.reloads { expect ((failing >> (left - at)) & 1) == 0 }
}
