// Finished laptops as bars, stacked by grade, under a line for the laptops that are promised.
import locale
import time { Date }
import extra/data_table { column }
import ../../share/grades { Grade }
import ../../src/overview { DayTotals, Series }
import ./days

fn days_of(series: [Series], minimum: Grade) -> List<DayTotals> {
  series.first_where(it => it.minimum == minimum)?.days else panic("every grade has a series")
}

// How many of just that grade are finished by the day at that position.
fn finished_of(series: [Series], grade: Grade, at: Int) -> Int {
  better = Grade.all.get(Int(grade) + 1).map(next => days_of(series, next)[at].finished) else 0
  days_of(series, grade)[at].finished - better
}

// The axis has three to five steps of a round size, and reaches at least that high.
fn axis_ticks(highest: Int) -> List<Int> {
  step = [1, 2, 5, 10, 20, 50, 100].first_where(size => size * 5 >= highest)
    else highest.ceil_div(500) * 100
  List.filled_by(max(highest, 4).ceil_div(step) + 1, i => i * step)
}

expect axis_ticks(0) == [0, 1, 2, 3, 4] and axis_ticks(21) == [0, 5, 10, 15, 20, 25]
expect axis_ticks(501) == [0, 200, 400, 600]

fn percent(count: Int, top: Int) -> F64 { F64(count) * 100.0 / F64(top) }

pub view StockChart(series: List<Series>) {
  var minimum = Grade.c
  var weeks = 4
  var is_table = false
  live shown: List<DayTotals> = days_of(series, @minimum)[..@weeks * 7 + 1]

  <div class="card stack chart">
    <div class="row">
      <h2>"Finished stock by day"</h2>
      <div class="segmented" role="group" aria-label="Grades to count">
        for grade in Grade.all key grade {
          <button aria-pressed={grade == @minimum} on.click={@minimum = grade}>
            {grade.as_minimum}
          </button>
        }
      </div>
      <div class="segmented" role="group" aria-label="How far ahead">
        for count in [2, 4, 8] {
          <button aria-pressed={count == @weeks} on.click={@weeks = count}>"{count} weeks"</button>
        }
      </div>
    </div>
    if days_of(series, :c).all(day => day.finished == 0 and day.promised == 0) {
      <p class="empty">
        "Nothing to chart yet. Once there are laptops and shifts, this shows when they'll be ready."
      </p>
    } else {
      if @is_table {
        <TotalsTable shown={@shown}/>
      } else {
        <Plot series={series} minimum={@minimum} shown={@shown}/>
      }
      <div class="row">
        if not @is_table { <Legend minimum={@minimum}/> }
        <button class="link end" on.click={@is_table = not @is_table}>
          if @is_table { "Show as a chart" } else { "Show as a table" }
        </button>
      </div>
    }
  </div>
}

view Plot(series: List<Series>, minimum: Grade, shown: List<DayTotals>) {
  live ticks = axis_ticks(shown.map(day => max(day.finished, day.promised)).max() else 0)
  live top = @ticks.last() else 1
  var pointed_at: Int? = none

  // The last day has the totals for the whole chart, so that's shown until another is pointed at.
  live summary = describe(shown.get(@pointed_at else shown.size - 1) else shown[shown.size - 1])

  <p class="readout">{@summary}</p>
  <div
    class="plot"
    role="img"
    aria-label="Running totals. {@summary}"
    on.pointerleave={@pointed_at = none}
  >
    for tick in @ticks {
      <div class="gridline" style.bottom="{percent(tick, @top)}%">
        <span class="tick">{tick}</span>
      </div>
    }
    <div class="days">
      for i, totals in shown key i {
        <div class="column" class.pointed={@pointed_at == i} on.pointerenter={@pointed_at = i}>
          for grade in Grade.all key grade {
            count = if grade.suits(minimum) { finished_of(series, grade, i) } else { 0 }
            <div class="bar grade-{grade.name}" style.height="{percent(count, @top)}%"></div>
          }
          <PromisedStep totals={totals} before={shown[max(0, i - 1)].promised} top={@top}/>
          if i % 7 == 0 or shown.size < 20 { <DayLabel day={totals.day} position={i}/> }
        </div>
      }
    </div>
  </div>
}

// One day's piece of the line, which rises from where the day before left it.
view PromisedStep(totals: DayTotals, before: Int, top: Int) {
  <div class="promised" style.height="{percent(totals.promised, top)}%">
    if totals.promised > before {
      <div class="riser" style.height="{percent(totals.promised - before, totals.promised)}%"></div>
    }
    if totals.at_risk > 0 { <span class="flag">{totals.at_risk}</span> }
  </div>
}

view DayLabel(day: Date, position: Int) {
  <span class="day-label" class.minor={position % 7 != 0} class.odd-week={position % 14 == 7}>
    if position == 0 { "Today" } else { "{locale.date(day, :month_and_day)}" }
  </span>
}

fn describe(totals: DayTotals) -> Text {
  risk = if totals.at_risk > 0 { ", {totals.at_risk} at risk that day" } else { "" }
  "By {days.short(totals.day)}: {totals.finished} finished, {totals.promised} promised{risk}"
}

view Legend(minimum: Grade) {
  <div class="legend">
    for grade in Grade.all.reversed() if grade.suits(minimum) key grade {
      <span><i class="swatch grade-{grade.name}"></i>"Grade {grade.letter}"</span>
    }
    <span><i class="swatch line"></i>"Promised"</span>
    <span><i class="swatch dot"></i>"At risk"</span>
  </div>
}

view TotalsTable(shown: List<DayTotals>) {
  live columns = [
    column("day", "Day"),
    column("finished", "Finished by then"),
    column("promised", "Promised by then"),
    column("at_risk", "At risk that day"),
  ]
  live table = data_table.table(shown, totals => "{totals.day}", @columns, is_paged: false)

  <data_table.Table table={@table} label="Totals by day" cards={false} style.max-height="21.5rem">
    view cell(totals, field) {
      if field == "day" { "{days.short(totals.day)}" } else { "{@table.cell_text(totals, field)}" }
    }
  </data_table.Table>
}
