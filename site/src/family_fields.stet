import editing { Draft }
import ../../src/state { FamilyDetails }
import ./layout { Field }

pub view FamilyFields(edit family: Draft<FamilyDetails>) {
  <Field label="Family's name" value={edit @family.name} required autocomplete="off"/>
  <Field label="Phone or email" value={edit @family.contact} autocomplete="off"/>
  <label>"Notes" <textarea value={edit @family.note}></textarea></label>
  <p class="muted">"Volunteers never see any of this."</p>
}

pub view FamilyFacts(family: FamilyDetails) {
  <dl class="details">
    <dt>"Phone or email"</dt>
    <dd class="note">
      if family.contact.is_blank() { "None given" } else { "{family.contact}" }
    </dd>
    <dt>"Notes"</dt>
    <dd class="note">
      if family.note.is_blank() { "None" } else { "{family.note}" }
    </dd>
  </dl>
}
