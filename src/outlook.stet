// Looks ahead, so that a choice in reading one direction can depend on whether the rest will fit.

// How well the remaining stages can go, at best. Less is better.
pub data Outlook { unreached: Int, misfit: Int }

Outlook is Ordered

pub fn Outlook.after(self, misfit: Int) -> Outlook { Outlook { ..self, misfit: @misfit + misfit } }

// `ways` has the states that can come next without a worse outlook, and the misfit of each move.
pub data Fork<State> { outlook: Outlook, ways: List<(State, Int)> }

// Returns each state that can be reached before each stage, and after the last. `ways` gives the
// states that a stage can lead to, and how badly each of them fits.
pub fn survey<State: Key + Copy + Owned>(
  start: State,
  stages: Int,
  ways: fn(Int, State) -> List<(State, Int)>,
) -> List<Map<State, Fork<State>>> {
  var layers = List<Map<State, Fork<State>>>(), reached = Set.of([start])
  for stage in 0..=stages {
    var layer = Map<State, Fork<State>>()
    for state in replace(edit reached, Set()) {
      onward: List<(State, Int)> = if stage < stages { ways(stage, state) } else { [] }
      for (next, _) in onward { reached.add(next) }
      layer[state] = Fork {
        outlook: Outlook { unreached: stages - stage, misfit: 0 },
        ways: onward,
      }
    }

    layers.push(layer)
  }

  for stage in reverse 0..stages { keep_best(edit layers[stage], layers[stage + 1]) }
  layers
}

fn keep_best<State: Key + Copy>(
  edit layer: Map<State, Fork<State>>,
  later: Map<State, Fork<State>>,
) {
  for _, edit fork in layer {
    best = fork.ways.map(((next, misfit)) => later[next].outlook.after(misfit)).min() else continue
    fork.outlook = best
    fork.ways.retain(((next, misfit)) => later[next].outlook.after(misfit) == best)
  }
}
