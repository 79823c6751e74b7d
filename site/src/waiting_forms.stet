// The dialogs that put a family on the waiting list, and change what it has asked for.
import editing { Draft }
import widgets/dialog { Dialog }
import widgets/toasts
import ../../share/grades { Grade }
import ../../src/waiting_list { Request }
import ./family_fields { FamilyFields }
import ./layout { DialogButtons }

pub view JoinDialog(on.close) {
  var draft = Draft<Request>.blank().preset((edit new) => new.grade.set(:c))

  <Dialog aria-label="Add a family" on.close={on.close()}>
    <form
      data-never-store=""
      edits={edit @draft}
      key={1}
      on.submit={
        _ = await join(form)
        form.reset()
        await on.close()
      }
    >
      <h2>"Add a family"</h2>
      <RequestFields request={edit @draft}/>
      <DialogButtons accept="Add to the list" on.cancel={on.close()}/>
    </form>
  </Dialog>
}

// Returns the family's number on the list.
pub fn join(request: Request) -> Int {
  number = await Server.waiting_list.join(request.grade, request.family)
  toasts.show("The family is on the waiting list.", kind: :success)
  number
}

view RequestFields(edit request: Draft<Request>) {
  <label>
    "Minimum grade"
    <select value={edit @request.grade}>
      for grade in Grade.all key grade {
        <option value={grade.name}>"{grade.as_minimum}: {grade.summary}"</option>
      }
    </select>
  </label>
  <FamilyFields family={edit @request.family}/>
}
