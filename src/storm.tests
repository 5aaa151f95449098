test "a storm hits as many different controllers as it's told to" (seed: u64) {
  steps = Storm { scramble: 3, max_counters: 0, garble: 7 }.steps(3, seed) else panic("it fits")
  expect steps.size == 7 and steps[..2] == [:traffic(3), :start_read(1)]
  for id in 0..3 { expect steps.has(:corrupt(:scramble(id))) }
  expect steps[5..] == [:corrupt(:garble(7)), :traffic(6)]
}

expect Storm { max_counters: 4 }.steps(3, 1) is none

test "a storm fills as many different controllers' counters as it's told to" (seed: u64) {
  steps = Storm { scramble: 0, max_counters: 3, garble: 0 }.steps(3, seed) else panic("it fits")
  expect steps.size == 6
  for id in 0..3 { expect steps.has(:corrupt(:max_counter(id))) }
}

test "a storm's quiet spell comes between the faults and the writes that follow" {
  steps = Storm { idle: 200 }.steps(3, 1) else panic("it fits")
  expect steps.last_items(3) == [:corrupt(:garble(4)), :idle(200), :traffic(6)]
}
