// One laptop, and what can be done to it.
import calls
import locale
import widgets/dialog
import ../../share/hours
import ../../share/labels
import ../../src/account
import ../../src/laptops { Condition, ListedLaptop }
import ../../src/work
import ../../src/workshop
import ./badges { StageBadge }
import ./days
import ./laptop_forms { EditLaptopDialog }
import ./layout { BackLink, Shell }
import ./work_log { LogWorkDialog, WorkHistory }

view LaptopScreen(number: Int) at "/laptops/{number}" in Shell {
  live me = await Server.account.me()
  live record = await Server.laptops.one(number)
  live history = await Server.work.history(number)
  live clock = await Server.workshop.clock()
  live laptop = @record.listed
  live may_change = @me.duties.has(:repair) and @laptop.stage is not :handed_over
  var is_editing = false
  var is_logging = false

  <title>{@laptop.label}</title>
  <BackLink href="/laptops">"Laptops"</BackLink>
  <header>
    <hgroup>
      <h1>"{@laptop.label} · {@laptop.model}"</h1>
      <p class="row">
        <StageBadge stage={@laptop.stage}/>
        <span>"Donated on {locale.date(@laptop.donated_on, :long)}"</span>
      </p>
    </hgroup>
    if @may_change {
      <button on.click={@is_editing = true}>"Edit"</button>
      <ScrapButton laptop={@record.condition}/>
      if @laptop.stage is not :scrapped {
        <button class="primary" on.click={@is_logging = true}>"Log work"</button>
      }
    }
  </header>
  <LaptopFigures laptop={@laptop}/>
  if not @record.details.note.is_blank() {
    <section><h2>"What it needs"</h2><p class="note">{@record.details.note}</p></section>
  }
  <section>
    <h2>"Work so far"</h2><WorkHistory entries={@history} time_zone={@clock.time_zone}/>
  </section>
  if @is_logging {
    <LogWorkDialog laptop={@record.condition} on.close={@is_logging = false}/>
  }
  if @is_editing {
    <EditLaptopDialog number={number} details={@record.details} on.close={@is_editing = false}/>
  }
}

view LaptopFigures(laptop: ListedLaptop) {
  <dl class="stats">
    <div><dt>"Grade"</dt><dd>{laptop.grade.letter}</dd><dd>{laptop.grade.summary}</dd></div>
    <div><dt>"Work left"</dt><dd>{hours.text(laptop.minutes_left)}</dd></div>
    if laptop.stage is :finished {
      <div><dt>"Ready"</dt><dd>"Now"</dd></div>
    } else if laptop.ready_on is some(day) {
      <div><dt>"Ready"</dt><dd>{days.short(day)}</dd><dd>"If the shifts go ahead"</dd></div>
    } else if laptop.stage is :in_repair {
      <div><dt>"Ready"</dt><dd>"Not yet known"</dd><dd>"It needs more shifts"</dd></div>
    }
  </dl>
}

view ScrapButton(laptop: Condition) {
  live decision = calls.deciding_on(laptop)

  if laptop.stage is :scrapped {
    <button on.click={await Server.laptops.set_scrapped(@decision.seen, false)}>
      "Bring it back"
    </button>
  } else {
    <button
      on.click={
        detail =
          "It leaves the forecast, which may put a promise at risk. You can bring it back later."
        if await dialog.confirm(
          "Scrap {labels.laptop(laptop.number)}?",
          detail: detail,
          accept: "Scrap it",
          is_destructive: true,
        ) {
          await Server.laptops.set_scrapped(@decision.seen, true)
        }
      }
    >
      "Scrap"
    </button>
  }
}
