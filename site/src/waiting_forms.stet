// The dialogs that put a family on the waiting list, change what it has asked for, and book it.
import calls { Seen }
import editing { Draft }
import router
import widgets/dialog { Dialog }
import widgets/toasts
import ../../share/grades { Grade }
import ../../src/booking
import ../../src/waiting_list { ListedFamily, Request, Situation }
import ./family_fields { FamilyFields }
import ./family_section { DetailsDialog }
import ./layout { DialogButtons }
import ./terms_dialog { TermsDialog }

pub view JoinDialog(on.close) {
  var draft = Draft<Request>.blank().preset((edit new) => new.grade.set(:c))

  <Dialog aria-label="Add a family" on.close={on.close()}>
    <form
      data-never-store=""
      edits={edit @draft}
      key={1}
      on.submit={
        _ = await join(form)
        form.reset()
        await on.close()
      }
    >
      <h2>"Add a family"</h2>
      <RequestFields request={edit @draft}/>
      <DialogButtons accept="Add to the list" on.cancel={on.close()}/>
    </form>
  </Dialog>
}

// Returns the family's number on the list.
pub fn join(request: Request) -> Int {
  number = await Server.waiting_list.join(request.grade, request.family)
  toasts.show("The family is on the waiting list.", kind: :success)
  number
}

pub view RequestDialog(number: Int, request: Request, on.close) {
  var draft = Draft.of(request)

  <DetailsDialog
    remark="It keeps its place on the list."
    edits={edit @draft}
    key={number}
    on.submit={
      await Server.waiting_list.correct(number, form)
      await on.close()
    }
    on.close={on.close()}
  >
    <RequestFields request={edit @draft}/>
  </DetailsDialog>
}

view RequestFields(edit request: Draft<Request>) {
  <label>
    "Minimum grade"
    <select value={edit @request.grade}>
      for grade in Grade.all key grade {
        <option value={grade.name}>"{grade.as_minimum}: {grade.summary}"</option>
      }
    </select>
  </label>
  <FamilyFields family={edit @request.family}/>
}

pub view BookingDialog(family: ListedFamily, situation: Situation, on.close) {
  live offers = Server.booking.offers_to_waiting(family.number)

  // The grade and the day start from the family as it was when this opened, and don't follow it.
  // allow(unchecked-edit): `calls.deciding_on` would stop only the first press after a change.
  var seen = Seen.of(situation)

  <TermsDialog
    label="Book this family"
    offers={@offers}
    first_grade={family.grade}
    first_day={family.earliest}
    accept="Book it"
    decline="Not now"
    on.choose={
      number = await Server.booking.book_waiting(@seen, value)
      toasts.show("The promise is in the book. Let the family know.", kind: :success)
      router.push("/promises/{number}")
    }
    on.close={on.close()}
  >
    <h2>"Book {family.family}"</h2>
    <p>"The family leaves the waiting list, and gets a promise."</p>
    view warning() {
      if situation != @seen.value {
        <p class="alert warning" role="status">
          "This family now needs {situation.grade.in_a_sentence}, and "
          if situation.is_paused { "is paused. " } else { "isn't paused. " }
          "To book it, close this and press Book again."
        </p>
      }
    }
  </TermsDialog>
}
