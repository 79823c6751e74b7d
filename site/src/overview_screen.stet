// The first screen: how supply compares with what's been promised.
import icons { Icon }
import locale
import ../../share/hours
import ../../src/account
import ../../src/overview { Figures, WaitingTotals }
import ./badges { GradeBadge }
import ./layout { Shell }
import ./next_up { MyShifts, Newcomers, NextPickups, NextRepairs, PromisesAtRisk, TimeZoneReminder }
import ./stock_chart { StockChart }

view OverviewScreen() at "/" in Shell {
  live summary = await Server.overview.get()
  live me = await Server.account.me()
  live does_casework = @me.duties.has(:casework)

  <title>"Overview"</title>
  <header>
    <hgroup><h1>"Overview"</h1><p>{locale.date(@summary.today, :full)}</p></hgroup>
    if @does_casework {
      <a class="button primary" href="/promises/new"><Icon name={icons.plus}/>"Book a pickup"</a>
    }
  </header>
  if @me.duties.has(:coordinate) { <TimeZoneReminder/> <Newcomers/> }
  <KeyFigures figures={@summary.figures}/>
  if @does_casework { <PromisesAtRisk/> }
  <WaitingSummary totals={@summary.waiting}/>
  <StockChart series={@summary.series}/>
  <div class="columns">
    if @does_casework { <NextPickups/> } else { <MyShifts/> }
    <NextRepairs/>
  </div>
}

view KeyFigures(figures: Figures) {
  <dl class="stats">
    <div><dt>"On the shelf"</dt><dd>{figures.on_shelf}</dd><dd>"Ready to hand over"</dd></div>
    <div>
      <dt>"In repair"</dt>
      <dd>{figures.in_repair}</dd>
      <dd>"{hours.text(figures.minutes_of_work)} of work left"</dd>
    </div>
    <div>
      <dt>"Shifts in the next 8 weeks"</dt>
      <dd>{hours.text(figures.minutes_offered)}</dd>
      if figures.unscheduled > 0 {
        <dd class="warning">
          "{figures.unscheduled.with_noun("laptop needs", "laptops need")} more shifts"
        </dd>
      } else {
        <dd>"Enough for every laptop"</dd>
      }
    </div>
    <div>
      <dt>"Open promises"</dt>
      <dd>{figures.promised}</dd>
      if figures.at_risk > 0 {
        <dd class="danger">"{figures.at_risk} at risk"</dd>
      } else {
        <dd>"None at risk"</dd>
      }
    </div>
  </dl>
}

view WaitingSummary(totals: WaitingTotals) {
  live count = totals.by_grade.sum(it => it.families)

  <div class="card row waiting-totals">
    <h2>"Waiting list"</h2>
    if @count == 0 {
      <p class="muted">"No family is waiting."</p>
    } else if totals.bookable is some(bookable) {
      <p>
        <a href="/waiting-list">
          "{@count.with_noun("family waits", "families wait")}, and {bookable} can be booked."
        </a>
      </p>
    } else {
      for it in totals.by_grade.reversed() if it.families > 0 {
        <p class="needs">
          <GradeBadge grade={it.minimum}/>
          <span>
            "{it.families.with_noun("family waits", "families wait")} for {it.minimum.in_a_sentence}"
          </span>
        </p>
      }
    }
  </div>
}
