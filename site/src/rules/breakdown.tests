import ./report { Filter, find_misses }
import ../testing/samples

test "a bar has its minutes by link, apart from those that are out of view" {
  misses = find_misses(samples.tracks(), Filter {})
  expect for_link(:fiber, misses, []) == Bar { in_view: [43, 0, 0, 0], out_of_view: 0 }
  expect for_hour(0, misses, []) == Bar { in_view: [19, 19, 0, 0], out_of_view: 0 }
  expect for_hour(1, misses, [:records]) == Bar { in_view: [0, 0, 0, 4], out_of_view: 24 }
}
