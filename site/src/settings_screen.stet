// Where a coordinator sets the workshop's time zone.
import locale
import text_search
import widgets/combobox { Option, SearchableSelect }
import widgets/toasts
import ../../src/workshop
import ./layout { Shell }

view SettingsScreen() at "/settings" in Shell {
  live clock = await Server.workshop.clock()
  live zones = await Server.workshop.time_zones()
  var search = ""
  live options = @zones.map(option).filter(zone => text_search.contains(zone.label, @search))

  <title>"Settings"</title>
  <hgroup>
    <h1>"Settings"</h1>
    <p>"In the workshop it's {locale.date(@clock.today, :full)} ({@clock.time_zone})."</p>
  </hgroup>

  // allow(unchecked-edit): the field starts blank, and the last zone that was chosen wins.
  <form
    class="card narrow-form"
    on.submit={
      await Server.workshop.set_time_zone(form)
      toasts.show("The time zone has been set.", kind: :success)
    }
  >
    <label>
      "Time zone"
      <SearchableSelect
        name="name"
        options={@options}
        placeholder="Type a city, such as London"
        required
        on.search={@search = value}
      />
    </label>
    <p class="muted">"This decides when a day begins and when a shift is over."</p>
    <footer><button class="primary">"Set time zone"</button></footer>
  </form>
}

fn option(zone: Text) -> Option { Option { value: zone, label: zone.replace("_", " ") } }
