// Goes through the players, and comes back to those who were busy.
import tasks

const pause = 1s

// Calls `visit` for each name, and again for those that it returned false for, until `wait` has
// passed since the first round ended. Returns the names that are still put off.
pub fn visit_all<E>(names: [Text], wait: Duration, visit: fn(Str) -> Bool fails E) -> List<Text> {
  // Everyone is either finished or returned, and nobody else is visited.
  claim if succeeds {
    every name in names { visit_one(name) returned true or result.has(name) }
  }

  claim before visit_one(name, _) { names.has(name) }

  // Only those who were put off are returned.
  claim if succeeds {
    every name in result { visit_one(name) returned false }
  }

  claim fails == (visit_one failed _)

  var put_off = round(names, visit)
  began = Clock.monotonic()
  while not put_off.is_empty() {
    // The prover doesn't always find this by itself.
    invariant every name in put_off { names.has(name) }

    time_left = wait - (Clock.monotonic() - began)
    if time_left <= 0s or tasks.sleep(min(pause, time_left)) is not :woke { break }
    put_off = round(put_off, visit)
  }

  put_off
}

fn round<E>(names: [Text], visit: fn(Str) -> Bool fails E) -> List<Text> {
  claim if succeeds {
    every name in result { names.has(name) }
  }

  var put_off = List<Text>()
  for name in names {
    if not visit_one(name, visit) { put_off.push(name) }
  }

  put_off
}

// A claim can't name a parameter's calls, so every visit goes through here.
fn visit_one<E>(name: Str, visit: fn(Str) -> Bool fails E) -> Bool { visit(name) }
