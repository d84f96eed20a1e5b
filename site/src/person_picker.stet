import text_search
import widgets/combobox { Option }
import ../../src/people { Person }

// A field that gives its form an account's id, as `user_id`. It shows addresses too, since anyone
// can join under any name.
pub view PersonPicker(label: Str, is_required: Bool = true) {
  live everyone = Server.people.list()
  var typed = ""

  <label>
    {label}
    <combobox.SearchableSelect
      name="user_id"
      placeholder="Search by name or email"
      required={is_required}
      options={if @everyone is some(loaded) { matching(loaded, @typed) } else { none }}
      on.search={@typed = value}
    />
  </label>
}

const most_options = 50

fn matching(everyone: [Person], typed: Str) -> List<Option> {
  var options = everyone
    .filter(person => not person.is_disabled)
    .map(person => Option { value: person.id, label: "{person.name} ({person.email})" })
    .filter(option => text_search.contains(option.label, typed))
  options.truncate(min(options.size, most_options))
  options
}
