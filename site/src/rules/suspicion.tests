import ../world/dice { Dice }
import ./fungus { added, blame_for }
import ./harvest { Lying, PatchId, patch_count }

// An ant examines a failing patch that holds these fragments.
pub fn show_failing(
  edit suspicions: Suspicions,
  ant: Holder,
  bed: [Lying],
  patch: PatchId = 0,
  time: Size = 0,
) {
  suspicions.witness(ant, blame_for(bed, now: time), Snapshot { patch, time, bed, standing: [] })
}

// All that the ants can know. A lead is sealed, so aversions can't be compared whole.
pub fn beliefs(suspicions: Suspicions) -> List<(Int, List<(Int, Source)>)> {
  suspicions.reputations.map(
    reputation => (
      Int(reputation.evidence),
      reputation.aversions.map(it => (Int(it.strength), it.source)),
    )
  )
}

// An aversion's strength and source, the patch that it leads back to, and its tellings.
fn traced(suspicions: Suspicions, holder: Holder) -> (Int, Source, Int, Int)? {
  aversion = suspicions.aversion(holder, :rose)
  heard = rumor.follow(try aversion.lead)
  (aversion.strength, aversion.source, heard.complaint.snapshot.patch, heard.tellings)
}

// Ant 0 has examined a failing patch that held three parts of rose to one of amber.
fn after_complaint() -> Suspicions {
  var suspicions = Suspicions()
  show_failing(edit suspicions, 0, added(15, :rose, true) + added(5, :amber, false))
  suspicions
}

fn strengths(suspicions: Suspicions, holder: Holder) -> List<Int> {
  Species.all.map(species => Int(suspicions.strength(holder, species)))
}

test "a witness blames each color by its share, and nobody else knows yet" {
  expect strengths(after_complaint(), 0) == [0, 14, 131, 0, 0]
  expect strengths(after_complaint(), 1) == [0, 0, 0, 0, 0]
}

test "a rumor weakens as it goes from a gardener to the heap, and on to a forager" {
  var suspicions = after_complaint()
  suspicions.tell(0, refuse_heap)
  suspicions.tell(refuse_heap, 1)
  suspicions.tell(1, 2)
  expect traced(suspicions, 0) == (131, :garden, 0, 0)
  expect traced(suspicions, 1) == (99, :heap, 0, 2)
  expect traced(suspicions, 2) == (86, :nestmate, 0, 3)
}

type Gossip = Holder where it < 4

test "no amount of gossip makes an aversion last longer" (meetings: List<(Gossip, Gossip)>) {
  var suspicions = after_complaint()
  for _ in 0..131 {
    expect suspicions.strength(0, :rose) > 0
    for meeting in meetings { suspicions.tell(meeting.0, meeting.1) }
    suspicions.fade()
  }

  for holder in 0..4 { expect strengths(suspicions, holder) == [0, 0, 0, 0, 0] }
}

fn rose_share(percent: Int) -> List<Lying> {
  added(percent, :rose, true) + added(100 - percent, :lime, false)
}

test "a rumor keeps its complaint and counts its tellings, until a stronger one replaces it" {
  // A share of 71% gives 118, and one of 70% gives 114.
  var suspicions = Suspicions()
  show_failing(edit suspicions, 4, rose_share(71), patch: 3)
  for _ in 0..2 { suspicions.fade() }
  show_failing(edit suspicions, 3, rose_share(70), patch: 2)
  show_failing(edit suspicions, 0, rose_share(100), patch: 1)
  suspicions.tell(0, 1)
  suspicions.tell(1, refuse_heap)
  suspicions.tell(refuse_heap, 2)
  expect [0, 1, refuse_heap, 2, 3, 4].filter_map(holder => traced(suspicions, holder)) == [
    (150, :garden, 1, 0),
    (131, :nestmate, 1, 1),
    (114, :nestmate, 1, 2),
    (99, :heap, 1, 3),
    (114, :garden, 2, 0),
    (116, :garden, 3, 0),
  ]

  suspicions.tell(3, 2)
  expect traced(suspicions, 2) == (99, :heap, 1, 3)

  suspicions.tell(4, 2)
  expect traced(suspicions, 2) == (101, :nestmate, 3, 1)
}

test "a gardener keeps her complaint if the next is no stronger, and lets go when she forgets" {
  var suspicions = after_complaint()
  show_failing(edit suspicions, 0, rose_share(75), patch: 9)
  expect traced(suspicions, 0) == (131, :garden, 0, 0)

  for _ in 0..130 { suspicions.fade() }
  expect traced(suspicions, 0) == (1, :garden, 0, 0)

  suspicions.fade()
  expect traced(suspicions, 0) is none
}

// Has each aversion lead back to some other patch and time, by some other number of tellings.
pub fn mix_up_leads(edit suspicions: Suspicions, edit dice: Dice) {
  for edit reputation in suspicions.reputations {
    for edit aversion in reputation.aversions {
      if aversion.lead is none { continue }
      snapshot = Snapshot {
        patch: dice.below(patch_count),
        time: dice.below(5000),
        bed: [],
        standing: [],
      }

      var lead = rumor.begin(Frozen.of(Complaint { gardener: 0, snapshot, blame: blame_for([]) }))

      for _ in 0..dice.below(8) { lead = rumor.retold(lead) }
      aversion.lead = lead
    }
  }
}
