// What the screens of a promise and of a waiting family share.
import widgets/dialog { Dialog }
import ../../src/state { FamilyDetails }
import ./layout { DialogButtons }

pub view FamilySection(family: FamilyDetails, on.edit) {
  <section>
    <header>
      <h2>"The family"</h2>
      <button on.click={on.edit()}>"Edit details"</button>
    </header>
    <dl class="details">
      <dt>"Phone or email"</dt>
      <dd class="note">
        if family.contact.is_blank() { "None given" } else { "{family.contact}" }
      </dd>
      <dt>"Notes"</dt>
      <dd class="note">
        if family.note.is_blank() { "None" } else { "{family.note}" }
      </dd>
    </dl>
  </section>
}

// A draft can't be generic, so the caller has that, and gives the form its `edits` and `on.submit`.
// `children` is the fields.
pub view DetailsDialog(remark: Str? = none, children: view(), on.close, ...form) {
  <Dialog aria-label="The family's details" on.close={on.close()}>
    <form data-never-store="" ...>
      if remark is some(text) {
        <hgroup><h2>"The family's details"</h2><p>{text}</p></hgroup>
      } else {
        <h2>"The family's details"</h2>
      }
      children()
      <DialogButtons accept="Save" on.cancel={on.close()}/>
    </form>
  </Dialog>
}
