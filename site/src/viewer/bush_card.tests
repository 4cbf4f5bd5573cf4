import ../helpers/cards { watch, written }
import ../helpers/places { lime_bush, rose_bush, second_lime_bush }
import ../rules/clock

const rose_1 = BushId(0)
const amber_1 = BushId(1)
const lime_1 = BushId(3)
const lime_2 = BushId(4)

const opening_rose_rows: List<Text> = [
  "1: 67/67/44", "12: 52/52/26", "13: 14/13/0", "2: 9/9/7", "3: 6/6/6", "4: 4/4/4",
]

test "as the page opens, a bush's card has the patches that it feeds, and not its twin's" {
  session = Session.opening()
  rose = of(rose_1, session)
  expect rose.name == "Rose 1" and rose.condition == :harmful and rose.at == rose_bush
  expect written(rose.rows) == opening_rose_rows

  (first, second) = (of(lime_1, session), of(lime_2, session))
  expect second.name == "Lime 2"
    and second.condition == :wholesome
    and second.at == second_lime_bush
  expect written(second.rows) == [
    "10: 81/76/0", "11: 80/78/0", "6: 56/56/0", "8: 11/10/0", "7: 4/4/0", "9: 2/2/0", "5: 1/1/0",
  ]
  expect first.name == "Lime 1" and first.at == lime_bush
  expect written(first.rows) == ["17: 49/47/0", "16: 46/46/0", "3: 3/3/0", "7: 1/1/0"]
}

test "a bush's rows say which patches are failing, and a tie goes to the lower number" {
  var session = Session.opening()
  watch(edit session, 40)
  amber = of(amber_1, session)
  expect amber.name == "Amber 1" and amber.condition == :wholesome
  expect clock.time_of(amber.time) == "Day 1, 16:00"
  expect written(amber.rows) == [
    "2: 64/47/0", "13: 63/63/0", "4: 32/32/0 failing", "3: 20/18/0 failing", "6: 9/9/0",
    "12: 5/4/0 failing", "18: 5/5/0", "1: 1/0/0 failing", "11: 1/1/0",
  ]
}

test "a shunned bush's leaves dwindle to none, and it's still harmful" {
  var session = Session.opening()
  watch(edit session, 80)
  expect written(of(rose_1, session).rows) == ["13: 7/3/7"]

  watch(edit session, 20)
  rose = of(rose_1, session)
  expect rose.rows.is_empty() and rose.condition == :harmful and rose.at == rose_bush
}

test "a cure changes a bush's condition at once, and its rows only as new leaves arrive" {
  (is_cured, condition, later) =
    each((true, Condition.wholesome, "13: 18/18/9"), (false, Condition.harmful, "13: 18/18/18"))
  var session = Session.opening()
  if is_cured { session.tap(:spoil, rose_bush) }
  rose = of(rose_1, session)
  expect rose.condition == condition and written(rose.rows) == opening_rose_rows

  watch(edit session, 40)
  expect written(of(rose_1, session).rows).filter(row => row.starts_with("13:")) == [later]
}

test "a bush that's pulled up keeps its rows, and shares none with the next in its place" {
  var session = Session.opening()
  session.tap(:clear, rose_bush)
  session.tap(:plant(:rose), rose_bush)
  (pulled, next) = (of(rose_1, session), of(BushId(6), session))
  expect pulled.name == "Rose 1" and pulled.condition == :pulled_up and pulled.at is none
  expect written(pulled.rows) == opening_rose_rows
  expect next.name == "Rose 2" and next.condition == :wholesome and next.rows.is_empty()

  watch(edit session, 40)
  expect written(of(BushId(6), session).rows) == ["13: 3/3/0"]
}

test "in a mystery, a bush's card has no rows and no harm until the viewer gives up" {
  var session = Session.mysterious(12)
  bushes = session.world.habitat.bushes.keys()
  hidden = bushes.map(bush => of(bush, session))
  expect hidden.size == 8 and hidden.all(card => card.condition == :secret and card.rows.is_empty())

  expect session.end(:give_up, true, 0) is none
  shown = bushes.map(bush => of(bush, session))
  expect shown.filter(card => card.condition == :harmful).map(card => card.name) == ["Rose 1"]
  expect shown.all(card => not card.rows.is_empty())
}
