// One family on the waiting list, and what can be done with it.
import calls
import locale
import widgets/dialog
import ../../src/state { Progress }
import ../../src/waiting_list { ListedFamily, WaitingRecord }
import ./badges { EarliestDay }
import ./family_section { FamilySection }
import ./layout { BackLink, Shell }
import ./waiting_forms { BookingDialog, RequestDialog }

view EntryScreen(number: Int) at "/waiting-list/{number}" in Shell {
  live entry = await Server.waiting_list.one(number)
  var is_editing = false

  // A title stays in the browser's history, so it doesn't name the family.
  <title>"A waiting family"</title>
  <BackLink href="/waiting-list">"Waiting list"</BackLink>
  if @entry.waiting is some(record) {
    <header>
      <hgroup>
        <h1>{record.listed.family}</h1>
        <p>"Place {record.listed.place} on the waiting list"</p>
      </hgroup>
      <Decisions record={record}/>
    </header>
    <EntryFigures family={record.listed}/>
    <FamilySection family={record.request.family} on.edit={@is_editing = true}/>
    if @is_editing {
      <RequestDialog number={number} request={record.request} on.close={@is_editing = false}/>
    }
  } else {
    <Departure progress={@entry.progress}/>
  }
}

view Departure(progress: Progress) {
  <hgroup>
    <h1>"That family is no longer waiting"</h1>
    if progress is :booked(number) {
      <p>"It was booked, as " <a href="/promises/{number}">"promise {number}"</a> "."</p>
    } else {
      <p>"It was removed from the list."</p>
    }
  </hgroup>
}

view EntryFigures(family: ListedFamily) {
  <dl class="stats">
    <div><dt>"Earliest day"</dt><dd><EarliestDay family={family}/></dd></div>
    <div><dt>"Needs"</dt><dd>{family.grade.as_minimum}</dd><dd>{family.grade.summary}</dd></div>
    <div><dt>"Joined"</dt><dd>{locale.date(family.joined_on)}</dd></div>
  </dl>
}

view Decisions(record: WaitingRecord) {
  live is_paused = record.situation.is_paused
  live decision = calls.deciding_on(record.situation)
  var is_booking = false

  <button
    class="ghost"
    on.click={
      if await dialog.confirm(
        "Remove this family from the list?",
        detail: "It loses its place and its details, and that can't be undone. Pausing keeps both.",
        accept: "Remove it",
        decline: "Keep it",
        is_destructive: true,
      ) {
        await Server.waiting_list.remove(@decision.seen)
      }
    }
  >
    "Remove"
  </button>
  <button on.click={await Server.waiting_list.set_paused(@decision.seen, not @is_paused)}>
    if @is_paused { "Resume" } else { "Pause" }
  </button>
  <button class="primary" on.click={@is_booking = true}>"Book"</button>
  if @is_booking {
    <BookingDialog
      key={record.listed.number}
      family={record.listed}
      situation={record.situation}
      on.close={@is_booking = false}
    />
  }
}
