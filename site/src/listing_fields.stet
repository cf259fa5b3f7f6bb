// The fields for correcting a swimmer's name and club.
import text_search
import widgets/combobox { Combobox }
import ../../src/people
import ./figures { Named }
import ./layout { Field }

pub view ListingFields(swimmer: Text, club: Text, on.swimmer: Text, on.club: Text) {
  live clubs = Server.people.clubs()
  live names = (@clubs else []).map(known => copy known.name)

  <Field
    label="Name"
    value={swimmer}
    on.input={on.swimmer(value)}
    dir="auto"
    autocomplete="off"
    autofocus
  />
  <div class="field">
    <label for="club">"Club"</label>
    <Combobox
      id="club"
      dir="auto"
      text={club}
      options={@names.filter(name => text_search.contains(name, club) and name != club)}
      on.input={on.club(value)}
      on.pick={on.club(value)}
    >
      view row(name) { <Named name={name}/> }
    </Combobox>
    <small class="muted">
      "This club's coaches can read all the notes on this swim. Other events aren't changed."
    </small>
  </div>
}
