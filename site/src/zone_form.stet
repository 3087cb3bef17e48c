// Where an admin sets the time zone that office hours are in.
import editing { Draft }
import text_search
import widgets/combobox { Option, SelectField }
import widgets/toasts
import ../../src/time_zone

pub view ZoneForm(zone: Str, choices: [Text]) {
  var draft = Draft<Text?>.of(Text(zone))
  var search = ""
  live found = choices.filter(name => text_search.contains(name.replace("_", " "), @search))

  <form
    class="zone"
    edits={edit @draft}
    key="zone"
    on.submit={
      await Server.time_zone.set(form)
      toasts.show("The time zone was saved.")
    }
  >
    <label>
      "Time zone"
      <SelectField
        value={edit @draft}
        options={@found[..min(@found.size, 50)].map(as_option)}
        saved={as_option(zone)}
        not_an_option="There's no such time zone."
        required
        on.search={@search = value.replace("_", " ")}
      />
    </label>
    <button>"Save time zone"</button>
  </form>
}

fn as_option(name: Str) -> Option { Option { value: name, label: name } }
