import ./office { BadTap }
import ./scenes

fn quarter_past_eight() -> Moment {
  time.parse("2027-01-08T08:15:00-05:00") else panic("that's a time")
}

fn morning() -> Study { start("Morning", quarter_past_eight(), -300, [2, 0, 1]) }

test "a study starts with its windows open, on the office's own clock" {
  office = Office.of(morning().taps)
  expect Line.all.map(line => office.queue(line).idle()) == [2, 0, 1]
  expect morning().first_observed() == 3
  expect morning().start_of_day() == 8 * 3600 + 15 * 60
  expect "{start("Evening", quarter_past_eight() + 12h, -300, [1, 1, 1]).day()}" == "2027-01-08"
}

test "taps stay in order when the device's clock is set back" {
  var study = morning()
  study.add(:filing, :join, quarter_past_eight() + 90s)
  study.add(:filing, :reach(0), quarter_past_eight() - 1h)
  expect study.taps[3..].map(tap => tap.at) == [90, 90]
}

test "a study that's forgotten ends at its last tap" {
  var study = morning()
  study.add(:filing, :join, quarter_past_eight() + 90s)
  expect study.length(quarter_past_eight() + 24h) == 86_400
  expect study.length(quarter_past_eight() + 25h) == 90
  expect study.add(:filing, :join, quarter_past_eight() + 25h) fails HasEnded {}
}

test "a tap can be removed only if the rest still make sense" {
  var study = morning()
  for act in [Act.join, :join, :reach(0)] { study.add(:filing, act, quarter_past_eight()) }
  study.correct(3, :remove)
  expect study.correct(3, :remove) fails BadTap { number: 4, refusal: :nobody_there }
  expect study.add(:filing, :reach(0), quarter_past_eight()) fails BadTap { .. }
  expect study.taps.size == 5
}

test "an ended study can be changed, and a refusal leaves it as it was" {
  var study = Study { ..morning(), taps: scenes.wrongly_done(), ended: 1200 }
  study.correct(4, :change(:cashier))

  // Without C's join, the cashier's call depends on A.
  study.correct(7, :remove)
  before = copy study
  expect study.correct(4, :change(:filing)) fails BadTap { number: 8, refusal: :nobody_there }
  expect study == before and study.ended == 1200
}
