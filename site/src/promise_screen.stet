// One promise, and what can be done with it.
import calls
import editing { Draft }
import locale
import time { Date }
import widgets/dialog
import ../../share/labels
import ../../src/promises { Agreement, ListedPromise, PromiseRecord }
import ../../src/state { FamilyDetails, Outcome }
import ./at_risk { advice, cause }
import ./badges { StatusBadge }
import ./days
import ./family_fields { FamilyFields }
import ./family_section { DetailsDialog, FamilySection }
import ./handover_dialog { HandoverDialog }
import ./layout { BackLink, Shell }
import ./move_dialog { MoveDialog }

view PromiseScreen(number: Int) at "/promises/{number}" in Shell {
  live record = await Server.promises.one(number)
  live promise = @record.listed
  var is_editing = false

  // A title stays in the browser's history, so it doesn't name the family.
  <title>"Promise {number}"</title>
  <BackLink href="/promises">"Promises"</BackLink>
  <header>
    <hgroup>
      <h1>{@promise.family}</h1>
      <p class="row"><StatusBadge status={@promise.status}/><span>"Promise {number}"</span></p>
    </hgroup>
    if @record.agreement.outcome is :open {
      <Decisions agreement={@record.agreement} promise={@promise}/>
    }
  </header>
  if @promise.status is :at_risk {
    <p class="alert danger">
      "This day can't be kept as things stand. {cause(@promise)} {advice(@promise)}"
    </p>
  }
  if @record.closed_on is some(day) { <Ending outcome={@record.agreement.outcome} day={day}/> }
  <PromiseFigures record={@record}/>
  <FamilySection family={@record.family} on.edit={@is_editing = true}/>
  if @is_editing {
    <FamilyDialog number={number} family={@record.family} on.close={@is_editing = false}/>
  }
}

view Ending(outcome: Outcome, day: Date) {
  if outcome is :collected(number) {
    <p class="alert success">
      <span>
        "They collected "
        <a href="/laptops/{number}">{labels.laptop(number)}</a>
        " on {locale.date(day, :long)}."
      </span>
    </p>
  } else {
    <p class="alert">"This promise was canceled on {locale.date(day, :long)}."</p>
  }
}

view PromiseFigures(record: PromiseRecord) {
  live promise = record.listed

  <dl class="stats">
    <div><dt>"Pickup day"</dt><dd>{days.short(@promise.day)}</dd></div>
    <div><dt>"Needs"</dt><dd>{@promise.grade.as_minimum}</dd><dd>{@promise.grade.summary}</dd></div>
    <div>
      <dt>"Booked by"</dt>
      <dd>{@promise.caseworker}</dd>
      <dd>{locale.date(record.booked_on, :long)}</dd>
    </div>
  </dl>
}

view Decisions(agreement: Agreement, promise: ListedPromise) {
  live is_at_risk = promise.status is :at_risk
  live decision = calls.deciding_on(agreement)
  var is_moving = false
  var is_handing_over = false

  <button
    class="ghost"
    on.click={
      detail = "The family loses its place in line, and its laptop can go to someone else."
      if await dialog.confirm(
        "Cancel this promise?",
        detail: detail,
        accept: "Cancel it",
        decline: "Keep it",
        is_destructive: true,
      ) {
        await Server.promises.cancel(@decision.seen)
      }
    }
  >
    "Cancel promise"
  </button>
  <button class.primary={@is_at_risk} on.click={@is_moving = true}>"Move"</button>
  <button class.primary={not @is_at_risk} on.click={@is_handing_over = true}>"Hand over"</button>
  if @is_handing_over {
    <HandoverDialog agreement={agreement} on.close={@is_handing_over = false}/>
  }
  if @is_moving {
    <MoveDialog agreement={agreement} suggestion={promise.later_day} on.close={@is_moving = false}/>
  }
}

view FamilyDialog(number: Int, family: FamilyDetails, on.close) {
  var draft = Draft.of(family)

  <DetailsDialog
    edits={edit @draft}
    key={number}
    on.submit={
      await Server.promises.correct_family(number, form)
      await on.close()
    }
    on.close={on.close()}
  >
    <FamilyFields family={edit @draft}/>
  </DetailsDialog>
}
