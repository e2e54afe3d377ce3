import ./audio { Frames }
import ./setups { Change, Condition }

const click = Problem { symptom: :click, detail: "" }

fn changes(count: Size) -> List<Change> {
  List.filled_by(count, at => Change { at, control: "gain", value: 0.5 })
}

fn busy() -> Setup {
  Setup { chunks: [7, 1, 300], changes: changes(3), reloads: [10, 20] }
}

fn searched(setup: Setup, clicks: fn(Setup) -> Bool) -> Narrowed {
  search(Finding { setup, problem: click }, 512, tried => if clicks(tried) { click } else { none })
}

fn narrowed(setup: Setup, clicks: fn(Setup) -> Bool) -> Setup {
  searched(setup, clicks).simplest.setup
}

test "only the conditions that matter are left" {
  expect narrowed(busy(), setup => setup.chunks.has(1)).describe() == "chunks of 1"
  expect narrowed(busy(), setup => setup.reloads.has(20)).describe()
    == "chunks of 512; reload at 20"
  expect narrowed(busy(), _ => true).conditions(512).is_empty()
}

test "conditions that only fail together are kept together" {
  setup = narrowed(busy(), tried => {
    tried.chunks.has(7) and tried.chunks.has(300) and tried.changes.any(change => change.at == 1)
  })

  expect setup.describe() == "chunks of 7, 300; gain=0.5 at 1"
  expect setup.conditions(512) == [:chunks, :changes]
}

test "another symptom isn't followed" {
  found = Finding { setup: busy(), problem: click }
  expect search(found, 512, _ => Problem { symptom: :crash, detail: "" }).simplest == found
}

test "one change is found among a thousand by halving" {
  var renders = 0
  setup = narrowed(Setup { chunks: [512], changes: changes(1000) }, tried => {
    renders += 1
    tried.changes.any(change => change.at == 617)
  })

  expect setup.describe() == "chunks of 512; gain=0.5 at 617" and renders <= 31
}

test "whatever fails, no one reload can be left out of the answer" (failing: u32) {
  start = Setup { chunks: [512], reloads: [1, 2, 4, 8, 16] }
  answer = narrowed(start, setup => ((failing >> setup.reloads.sum()) & 1) == 1)
  left = answer.reloads.sum()
  expect answer == start or ((failing >> left) & 1) == 1
  for at in answer.reloads { expect ((failing >> (left - at)) & 1) == 0 }
}

// There are 200 omissions from 97 reloads, and 201 from 98. A lone change is a whole condition.
test "a search only stops early if its 200 tries leave an omission untried" {
  (reloads, count, stopped_early) =
    each((97, 0, false), (98, 0, true), (97, 1, false), (97, 2, true))
  start = Setup {
    chunks: [512],
    reloads: List.filled_by(reloads, at => Frames(at)),
    changes: changes(count),
  }

  expect searched(start, _ => false).stopped_early == stopped_early
}

// A failure that needs one in every `spacing` items of a list, or none of them if that's 0.
data Need { items: Items, spacing: Spacing }
type Items = Int where 0 <= it <= 150
type Spacing = Int where 0 <= it <= 40

fn Need.is_met_by(self, left: [Int]) -> Bool {
  @spacing == 0 or left.count(item => item % @spacing == 0) == @items.ceil_div(@spacing)
}

data Needs { sizes: Need, reloads: Need, changes: Need }

fn Needs.start(self) -> Setup {
  sizes = List.filled_by(@sizes.items, at => ChunkSize(1000 + at))
  Setup {
    chunks: if sizes.is_empty() { [512] } else { sizes },
    reloads: List.filled_by(@reloads.items, at => Frames(at)),
    changes: changes(@changes.items),
  }
}

fn Needs.are_met_by(self, setup: Setup) -> Bool {
  @sizes.is_met_by(setup.chunks.filter(size => size != 512).map(size => size - 1000))
    and @reloads.is_met_by(setup.reloads.map(at => Int(at)))
    and @changes.is_met_by(setup.changes.map(change => Int(change.at)))
}

// The first `most` setups that a search with no limit would try.
fn Needs.unlimited_tries(self, most: Size) -> List<Setup> {
  var tried = List<Setup>(), best = @start(), left = best.omissions(512).reversed()
  while tried.size < most and left.pop() is some(omission) {
    setup = best.without(omission, 512)
    tried.push(setup)
    if @are_met_by(setup) {
      best = setup
      left = best.omissions(512).reversed()
    }
  }

  tried
}

test "whatever a failure needs, narrowing soon ends, and names no needless cause" (needs: Needs) {
  set_time_limit(120s)
  var tried = List<Setup>()
  ended = searched(needs.start(), setup => {
    tried.push(setup)

    // With three conditions to leave out, the last tries are at most 3 + 2 + 1.
    expect tried.size <= 206
    needs.are_met_by(setup)
  })

  answer = ended.simplest.setup
  expect tried.first_items(200) == needs.unlimited_tries(200)
  expect ended.path == [needs.start()] + tried.filter(setup => needs.are_met_by(setup))
  expect ended.path.last() == answer

  // It has finished exactly if its last tries were all that could be left out of the answer.
  simpler = answer.omissions(512).map(omission => answer.without(omission, 512))
  expect ended.stopped_early == (tried.last_items(simpler.size) != simpler)
  for condition in Condition.all {
    rest = answer.without_any(condition, 512) else continue
    expect not needs.are_met_by(rest)
  }
}
