// Returns the visits and those left over, when "a" is busy for some time.
fn visits(busy_for: Duration, wait: Duration) -> (Text, List<Text>) {
  began = Clock.monotonic()
  var visited = ""
  left = visit_all(["a", "b"], wait, name => {
    visited.add(name)
    name != "a" or Clock.monotonic() - began >= busy_for
  })

  (visited, left)
}

test "a busy player holds up nobody, and is tried again each second" {
  expect visits(0s, 1m) == ("ab", [])
  expect visits(1.5s, 1m) == ("abaa", [])
}

test "the last try comes when the wait is over" {
  expect visits(1h, 0s) == ("ab", ["a"])
  expect visits(1h, 2.5s) == ("abaaa", ["a"])
  expect visits(2.4s, 2.5s) == ("abaaa", [])
}

type Tries = Int where 0 <= it <= 4

test "each round visits just those who are still busy" (busy_tries: List<Tries>, retries: Tries) {
  names = List.filled_by(busy_tries.size, at => "p{at}")
  busy_for = Map.of_pairs(List.filled_by(names.size, at => (names[at], busy_tries[at])))
  var visited = List<Text>()
  left = visit_all(names, 1s * retries, name => {
    visited.push(name)
    visited.count(each => each == name) > busy_for[name]
  })

  var expected = List<Text>()
  for tries in 0..=retries {
    expected.extend(names.filter(name => busy_for[name] >= tries))
  }

  expect visited == expected
  expect left == names.filter(name => busy_for[name] > retries)
}
