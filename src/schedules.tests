const most = Int.max_value()

test "a wait doubles exactly for as long as it fits in an Int" {
  schedule = Schedule { first_wait_ms: 1, longest_wait_ms: most }
  expect schedule.wait_after(63) == 1 << 62
  expect schedule.wait_after(each(64, 65, 66, most)) == most
}

test "a large first wait doesn't overflow" {
  schedule = Schedule { first_wait_ms: most / 2, longest_wait_ms: most }
  expect [1, 2, 3].map(attempts => schedule.wait_after(attempts)) == [most / 2, most - 1, most]
}

test "a first wait of 0 never grows" {
  expect Schedule { longest_wait_ms: 500 }.wait_after(each(1, 2, 64, most)) == 0
}
