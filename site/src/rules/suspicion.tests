import ./fungus { added, complaint_about }

// Ant 0 has examined a failing patch that held three parts of rose to one of amber.
fn after_complaint() -> Suspicions {
  var suspicions = Suspicions()
  suspicions.witness(0, complaint_about(added(15, :rose, true) + added(5, :amber, false)))
  suspicions
}

fn strengths(suspicions: Suspicions, holder: Holder) -> List<Int> {
  Species.all.map(species => Int(suspicions.strength(holder, species)))
}

test "a witness blames each color by its share, and nobody else knows yet" {
  expect strengths(after_complaint(), 0) == [0, 14, 131, 0, 0]
  expect strengths(after_complaint(), 1) == [0, 0, 0, 0, 0]
}

test "a rumor weakens as it goes from a gardener to the heap, and on to a forager" {
  var suspicions = after_complaint()
  suspicions.tell(0, refuse_heap)
  suspicions.tell(refuse_heap, 1)
  suspicions.tell(1, 2)
  expect suspicions.aversion(0, :rose) == Aversion { strength: 131, source: :garden }
  expect suspicions.aversion(1, :rose) == Aversion { strength: 99, source: :heap }
  expect suspicions.aversion(2, :rose) == Aversion { strength: 86, source: :nestmate }
}

type Gossip = Holder where it < 4

test "no amount of gossip makes an aversion last longer" (meetings: List<(Gossip, Gossip)>) {
  var suspicions = after_complaint()
  for _ in 0..131 {
    expect suspicions.strength(0, :rose) > 0
    for meeting in meetings { suspicions.tell(meeting.0, meeting.1) }
    suspicions.fade()
  }

  for holder in 0..4 { expect strengths(suspicions, holder) == [0, 0, 0, 0, 0] }
}
