import ./rules/scenes { restless_office }

test "the CSV has each wait once, in order, and adds up to each line's total" (seed: u32) {
  office = restless_office(Int(seed), 6)
  rows = of(office, 0)
  expect Set.of(rows.map(row => row.id)).size == rows.size
  sheet = to_csv(rows).replace("\"", "")
  cells = sheet.lines()[1..].map(text => text.split(',').list())
  expect cells.map(row => row[2]) == cells.map(row => row[2]).sorted()
  for line in Line.all {
    (queue, here) = (office.queue(line), cells.filter(row => row[1] == line.label))
    expect here.sum(row => row[3].to_int() else panic("that's a number")) == queue.total_wait()
    expect here.count(row => row[4] == "Estimate") == queue.stays().count(stay => stay.is_estimate)
    expect ["Served", "Gave up", "Still at the window", "Still waiting"].map(
      outcome => here.count(row => row[7] == outcome)
    ) == [queue.served.size, queue.walkouts.size, queue.busy(), queue.waiting.size]
  }
}
