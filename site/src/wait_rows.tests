import ./observer { csv_cells }
import ./rules/scenes { ebbing_office, one_possible_truth, restless_office }
import ./rules/waits

fn csv_rows(office: Office) -> List<List<Text>> { csv_cells(to_csv(of(office, 0)))[1..] }

test "the CSV has each wait once, in order, and adds up to each line's total" (seed: u32) {
  office = restless_office(Int(seed), 6)
  rows = of(office, 0)
  expect Set.of(rows.map(row => row.id)).size == rows.size
  cells = csv_rows(office)
  expect cells.map(row => row[2]) == cells.map(row => row[2]).sorted()
  for line in Line.all {
    (queue, here) = (office.queue(line), cells.filter(row => row[1] == line.label))
    expect here.sum(row => row[3].to_int() else panic("that's a number")) == queue.total_wait()
    expect here.count(row => row[4] == "Estimate")
      == queue.stays().count(stay => stay.is_estimate())
    with_priority = here.filter(row => row[9] == "Yes")
    expect waits.by_priority(queue).with_it == waits.Group {
      arrivals: with_priority.size,
      waited: with_priority.sum(row => row[3].to_int() else panic("that's a number")),
    }

    expect ["Served", "Gave up", "Still at the window", "Still waiting"].map(
      outcome => here.count(row => row[7] == outcome)
    ) == [queue.served.size, queue.walkouts.size, queue.busy(), queue.waiting.size]
  }
}

test "whatever the CSV doesn't call an estimate is right, whoever left" (seed: u32, ebbs: Bool) {
  office = if ebbs { ebbing_office(Int(seed)) } else { restless_office(Int(seed), 2) }
  truth = csv_rows(one_possible_truth(office, Int(seed)))
  expect not truth.any(row => row.has(estimate))
  for row in csv_rows(office) {
    expect row.has(estimate) or truth.has(row)

    // A visitor and their trip can be certain even if their wait isn't.
    expect row[8] == estimate or truth.any(real => real[..3] == row[..3] and real[6] == row[6])
  }
}
