import ./sample

test "a study reads back as it was written" {
  morning = sample.morning()
  expect read(write(morning, morning.started + 48h)) == morning
}

test "a running tally is written as if it had ended" {
  running = Study { ..sample.morning(), ended: none }
  expect read(write(running, running.started + 5h)).ended == 5 * 3600
}

fn file_with(taps: Str, started: Str = "2027-01-08T13:00:00Z") -> Text {
  `{"name":"A","started":"` + started + `","utc_offset_minutes":-300,"taps":[` + taps + "]}"
}

test "a file whose taps can't have happened is refused, with the reason" {
  expect read(file_with(`{"at":9,"line":"filing","act":"join"}`)).ended == 9
  expect read(
    file_with(`{"at":9,"line":"filing","act":"join"},{"at":8,"line":"filing","act":"join"}`)
  ) fails Unreadable {
    reason: "tap 2 can't have happened, as it is earlier than the tap before it",
  }
}

test "a file with an impossible call is refused" {
  (call, reason) = each(
    ("[0,2]", "nobody is waiting there"),
    ("[0,-1]", "nobody is waiting there"),
    ("[0,9007199254740991]", "nobody is waiting there"),
    ("[1,1]", "that window isn't free"),
  )

  start = `{"at":0,"line":"filing","act":{"open":0}},{"at":0,"line":"filing","act":"join"},`
    + `{"at":0,"line":"filing","act":"join_with_priority"},{"at":1,"line":"filing","act":`
  expect read(file_with(start + `{"reach_from":[0,1]}}`)).taps[3].act == :reach_from(0, 1)
  expect read(file_with(start + `{"reach_from":` + call + "}}")) fails Unreadable {
    reason: "tap 4 can't have happened, as {reason}",
  }
}

test "anything else is refused too" {
  text = each(
    "",
    "[]",
    "\{}",
    file_with(`{"at":86401,"line":"filing","act":"join"}`),
    file_with(`{"at":1,"line":"filing","act":{"open":6}}`),
  )
  expect read(text) fails Unreadable { reason: "it isn't a saved study" }
}

test "a study from either end of the calendar still has a day and a time" {
  found = read(file_with("", started: each("0000-01-01T00:00:00Z", "9999-12-31T23:59:59Z")))
  _ = found.day()
  expect 0 <= found.start_of_day() < 86_400
}
