// One laptop, and what can be done to it.
import calls
import locale
import widgets/dialog
import ../../share/hours
import ../../src/account
import ../../src/laptops { Condition, ListedLaptop }
import ./badges { StageBadge }
import ./laptop_forms { EditLaptopDialog }
import ./layout { BackLink, Shell }

view LaptopScreen(number: Int) at "/laptops/{number}" in Shell {
  live me = await Server.account.me()
  live record = await Server.laptops.one(number)
  live laptop = @record.listed
  live may_change = @me.duties.has(:repair) and @laptop.stage is not :handed_over
  var is_editing = false

  <title>{@laptop.label}</title>
  <BackLink href="/laptops">"Laptops"</BackLink>
  <header>
    <hgroup>
      <h1>"{@laptop.label} · {@laptop.model}"</h1>
      <p class="row">
        <StageBadge stage={@laptop.stage}/>
        <span>"Donated on {locale.date(@laptop.donated_on, :long)}"</span>
      </p>
    </hgroup>
    if @may_change {
      <button on.click={@is_editing = true}>"Edit"</button>
      <ScrapButton laptop={@laptop}/>
    }
  </header>
  <LaptopFigures laptop={@laptop}/>
  if not @record.details.note.is_blank() {
    <section><h2>"What it needs"</h2><p class="note">{@record.details.note}</p></section>
  }
  if @is_editing {
    <EditLaptopDialog number={number} details={@record.details} on.close={@is_editing = false}/>
  }
}

view LaptopFigures(laptop: ListedLaptop) {
  <dl class="stats">
    <div><dt>"Grade"</dt><dd>{laptop.grade.letter}</dd><dd>{laptop.grade.summary}</dd></div>
    <div><dt>"Work left"</dt><dd>{hours.text(laptop.minutes_left)}</dd></div>
  </dl>
}

view ScrapButton(laptop: ListedLaptop) {
  live decision = calls.deciding_on(Condition { number: laptop.number, stage: laptop.stage })

  if laptop.stage is :scrapped {
    <button on.click={await Server.laptops.set_scrapped(@decision.seen, false)}>
      "Bring it back"
    </button>
  } else {
    <button
      on.click={
        detail =
          "It leaves the forecast, which may put a promise at risk. You can bring it back later."
        if await dialog.confirm(
          "Scrap {laptop.label}?",
          detail: detail,
          accept: "Scrap it",
          is_destructive: true,
        ) {
          await Server.laptops.set_scrapped(@decision.seen, true)
        }
      }
    >
      "Scrap"
    </button>
  }
}
