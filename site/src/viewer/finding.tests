import ./patch_card { Share, rows_for }

const suspects: List<Text> = ["Rose 1", "Rose 2", "Lime 1"]

// What a complaint finds that blames these colors, in a patch that has these suspects' fragments.
fn finding_in(blamed_colors: [Species], fragments: [(Int, Int, Bool)]) -> Text? {
  of(PatchCard {
    patch: 0,
    time: 1000,
    is_complaint: true,
    is_secret: false,
    shares: blamed_colors.map(species => Share { species, percent: 50 }),
    rows: rows_for(fragments, [:rose, :rose, :lime]),
    marks: [],
  })
}

// The same, if these suspects have had harmful fragments there for hours.
fn finding_of(blamed_colors: [Species], harmful: [Int]) -> Text? {
  finding_in(blamed_colors, List.filled_by(3, bush => (bush, 1, harmful.has(bush))))
}

test finding_of {
  [:rose, :lime], [1] => "Lime had nothing harmful there, but Rose 2 had."
  [:rose], [2]        => "Rose had nothing harmful there, but Lime 1 had."
  [:rose, :lime], []  => "Rose and lime had nothing harmful there, and by then no bush had."
  [:rose], [0, 1, 2]  => "No blamed color was innocent there, and the harm came from Rose 1, Rose 2 and Lime 1."
  [], []              => "Nothing harmful was left there."
}

test "a complaint names no culprit if all that's harmful there is too new" {
  expect finding_in([:rose, :lime], [(1, 501, true), (2, 1000, true)])
    == "Rose 2's and Lime 1's harmful fragments were too new to have done harm."
  expect finding_in([:rose, :lime], [(1, 501, true)])
    == "Lime had nothing harmful there. Rose 2's harmful fragments were too new to have done harm."
}

type Suspect = Int where 0 <= it < 3

// Two and a half hours are 500 ticks.
table Age     | ticks: Int {
  fresh       | 0
  almost_ripe | 499
  just_ripe   | 500
  spent       | 1000
}

test "a complaint says of each bush just what its harmful fragments have had time to do" (
  bed: List<(Suspect, Age, Bool)>,
) {
  fragments = bed.map(((bush, age, is_harmful)) => (Int(bush), 1000 - age.ticks, is_harmful))
  finding = finding_in([:rose, :lime], fragments) else panic("it finds nothing")
  accused = finding.cut_text("the harm came from ").1 else finding.cut_text(", but ").1 else ""
  excused = if finding.contains("too new") { finding.cut_text("too new").0 } else { "" }
  for suspect, name in suspects {
    ages = bed.filter(it => it.0 == suspect and it.2).map(it => it.1.ticks)
    expect accused.contains(name) == ages.any(age => age >= 500)
    expect excused.contains(name) == (not ages.is_empty() and ages.all(age => age < 500))
  }

  cleared = if finding.contains("had nothing") { finding.cut_text("had nothing").0 } else { "" }
  expect cleared.contains("Rose") == not bed.any(it => it.0 < 2 and it.2)
  expect cleared.lower_ascii().contains("lime") == not bed.any(it => it.0 == 2 and it.2)
}
