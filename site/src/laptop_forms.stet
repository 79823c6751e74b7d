// The dialogs that record a laptop and correct its details.
import editing { Draft }
import time { Date }
import widgets/dialog { Dialog }
import widgets/toasts
import ../../share/grades { Grade }
import ../../share/labels
import ../../src/laptops
import ../../src/state { LaptopDetails }
import ./layout { DialogButtons, Field }

pub view NewLaptopDialog(today: Date, on.close) {
  var draft = Draft<LaptopDetails>.blank().preset((edit new) => {
    new.grade.set(:b)
    new.donated_on.set(today)
  })

  <Dialog aria-label="Record a laptop" on.close={on.close()}>
    <form
      edits={edit @draft}
      key={1}
      on.submit={
        number = await Server.laptops.add(form)
        form.reset()
        toasts.show("Recorded. Label it {labels.laptop(number)}.", kind: :success, duration: 15s)
        await on.close()
      }
    >
      <h2>"Record a laptop"</h2>
      <LaptopFields details={edit @draft}>
        <Field
          label="Hours of work left"
          name="hours_left"
          inputmode="decimal"
          placeholder="0 if it's finished"
          required
        />
      </LaptopFields>
      <DialogButtons accept="Record it" on.cancel={on.close()}/>
    </form>
  </Dialog>
}

pub view EditLaptopDialog(number: Int, details: LaptopDetails, on.close) {
  var draft = Draft.of(details)

  <Dialog aria-label="Edit this laptop" on.close={on.close()}>
    <form
      edits={edit @draft}
      key={number}
      on.submit={
        await Server.laptops.correct(number, form)
        await on.close()
      }
    >
      <h2>"Edit {labels.laptop(number)}"</h2>
      <LaptopFields details={edit @draft}/>
      <DialogButtons accept="Save" on.cancel={on.close()}/>
    </form>
  </Dialog>
}

// `children` goes beside the date.
view LaptopFields(edit details: Draft<LaptopDetails>, children: view()) {
  <Field label="Make and model" value={edit @details.model} required autofocus/>
  <label>
    "Grade"
    <select value={edit @details.grade}>
      for grade in Grade.all.reversed() key grade {
        <option value={grade.name}>"{grade.letter}: {grade.summary}"</option>
      }
    </select>
  </label>
  <div class="fields">
    children()
    <Field label="Donated on" type="date" value={edit @details.donated_on} required/>
  </div>
  <label>"What it needs" <textarea value={edit @details.note}></textarea></label>
}
