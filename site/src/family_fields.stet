import editing { Draft }
import ../../src/state { FamilyDetails }
import ./layout { Field }

// Volunteers may use the same computer. `autocomplete="off"` stops the browser from saving what's
// typed, and `data-never-store`, which the form has to have, stops the page.
pub view FamilyFields(edit family: Draft<FamilyDetails>) {
  <Field label="Family's name" value={edit @family.name} required autocomplete="off"/>
  <Field label="Phone or email" value={edit @family.contact} autocomplete="off"/>
  <label>"Notes" <textarea value={edit @family.note} autocomplete="off"></textarea></label>
  <p class="muted">"Volunteers never see any of this."</p>
}

// Goes around a table of families, to keep its search off the computer in the same two ways. It's
// a form because a data table passes no attributes to its search box, which takes its form's.
pub view PrivateSearch(children: view()) {
  <form class="private-search" data-never-store="" autocomplete="off" on.submit={}>children()</form>
}
