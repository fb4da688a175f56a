import ./rules/office { Office }
import ./rules/sample
import ./views/findings { Findings }

view Page() {
  live study = sample.morning()
  live office = Office.of(@study.taps) catch _ { panic("the sample is possible") }

  <main class="page">
    <h1>{@study.name}</h1>
    <Findings office={@office} start_of_day={@study.start_of_day()}/>
  </main>
}
