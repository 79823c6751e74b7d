// Choosing the laptop that a family takes home.
import calls
import widgets/dialog { Dialog }
import ../../src/handover { Choices }
import ../../src/promises { Agreement }
import ./badges { GradeBadge }

pub view HandoverDialog(agreement: Agreement, on.close) {
  live decision = calls.deciding_on(agreement)
  live choices = Server.handover.choices(agreement.number)

  <Dialog aria-label="Hand over a laptop" on.close={on.close()}>
    <form
      on.submit={
        await Server.handover.hand_over(@decision.seen, form)
        await on.close()
      }
    >
      <hgroup>
        <h2>"Which laptop are they taking?"</h2>
        <p>"Check its label, since this can't be undone."</p>
      </hgroup>
      if @choices is some(loaded) { <LaptopChoices choices={loaded}/> }
      <footer>
        <button type="button" on.click={on.close()}>"Not now"</button>
        <button class="primary" disabled={(@choices?.free.size else 0) == 0}>"They have it"</button>
      </footer>
    </form>
  </Dialog>
}

// None is chosen at first, so that nobody confirms a laptop without having picked it.
view LaptopChoices(choices: Choices) {
  if choices.free.is_empty() {
    <p class="empty">"No finished laptop is free for this family yet."</p>
  }
  <fieldset name="laptop_number" class="shelf" aria-label="Laptops that they can take">
    for laptop in choices.free {
      <label>
        <input type="radio" name="laptop_number" value={laptop.number} required/>
        <GradeBadge grade={laptop.grade}/>
        <strong>{laptop.label}</strong>
        <span>{laptop.model}</span>
      </label>
    }
  </fieldset>
  if choices.held > 0 {
    <p class="muted">
      "{choices.held.with_noun("finished laptop is", "finished laptops are")} held for other promises."
    </p>
  }
}
