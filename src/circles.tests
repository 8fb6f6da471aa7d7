// Jobs in laboratories that have no spare slot, where a careless move can't be undone.
import ./model { Capacity }
import ./samples { finish, lab }
import ./state { State }

// One full cabinet, in which T1 and T2 are duplicates, as are T3 and T4, and so on.
fn pairs_bound_for(capacity: Capacity, targets: [Int]) -> State {
  lines = List.filled_by(targets.size, i => "T{i + 1} A-{i + 1} A-{targets[i] + 1} x{i / 2}")
  lab(capacity, [targets.size], lines.map(line => line[..]))
}

fn unsettled(state: State) -> List<Text> {
  tapes = state.tapes.all().to_map()
  tapes.keys().filter(barcode => tapes[barcode].status() is not :settled)
}

test "pairs of duplicates each move one slot along a full cabinet" {
  size = each(4, 200)
  var state = pairs_bound_for(each(2, 3, 12), List.filled_by(size, i => (i + 1) % size))
  finish(edit state, is_restless: each(false, true))
  expect unsettled(state).is_empty() and state.holds.size() == 0
}
