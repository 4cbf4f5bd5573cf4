import ../rules/fungus { added }
import ../rules/suspicion { show_failing }

// The chief complaint's patch, after these gardeners have examined that many fragments of rose, in
// those patches, on those ticks.
fn chief_patch(examinations: [(Int, Int, Int, Int)]) -> Int? {
  var suspicions = Suspicions()
  for (gardener, count, patch, time) in examinations {
    show_failing(edit suspicions, gardener, added(count, :rose, true), patch: patch, time: time)
  }

  chief_complaint(:rose, suspicions)?.snapshot.patch
}

test "the chief complaint is behind the strongest aversion, and is the later in a tie" {
  expect chief_patch([]) is none
  expect chief_patch([(5, 15, 1, 10), (6, 14, 2, 11)]) == 1
  expect chief_patch([(5, 15, 9, 10), (3, 15, 2, 11), (7, 15, 4, 9)]) == 2
  expect chief_patch([(5, 15, 9, 10), (6, 15, 2, 10)]) == 2
}
