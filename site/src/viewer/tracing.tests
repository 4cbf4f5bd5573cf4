import ../rules/fungus { added }
import ../rules/suspicion { show_failing }
import ../world/world { with_suspicions }

// The chief complaint's patch, after these gardeners have examined that many fragments of rose, in
// those patches, on those ticks.
fn chief_patch(complaints: [(Int, Int, Int, Int)]) -> Int? {
  var suspicions = Suspicions()
  for (gardener, count, patch, time) in complaints {
    show_failing(edit suspicions, gardener, added(count, :rose, true), patch: patch, time: time)
  }

  chief_complaint(:rose, suspicions)?.snapshot.patch
}

test "the chief complaint is behind the strongest aversion, and is the later in a tie" {
  expect chief_patch([]) is none
  expect chief_patch([(5, 15, 1, 10), (6, 14, 2, 11)]) == 1
  expect chief_patch([(5, 15, 9, 10), (3, 15, 2, 11), (7, 15, 4, 9)]) == 2
  expect chief_patch([(5, 15, 9, 10), (6, 15, 2, 10)]) == 2
}

test "a color's causes count only foragers who shun it, with the most first and then by number" {
  var suspicions = Suspicions()

  // A gardener isn't counted, and nor is the heap, or a forager who only doubts.
  for (holder, count, patch, time) in [
    (0, 20, 1, 5), (refuse_heap, 20, 1, 5), (200, 2, 1, 5),
    (201, 20, 9, 5), (202, 20, 4, 5),
    (203, 15, 12, 1), (204, 15, 12, 2), (205, 14, 12, 3),
  ] {
    show_failing(edit suspicions, holder, added(count, :rose, true), patch: patch, time: time)
  }

  found = causes(:rose, with_suspicions(suspicions))
  expect found.map(it => (Int(it.patch), it.foragers, Int(it.complaint.snapshot.time)))
    == [(12, 3, 2), (4, 1, 5), (9, 1, 5)]
}
