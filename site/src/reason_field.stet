// A field for a reason, which offers the usual ones.
import text_search
import widgets/combobox { Combobox }

pub view ReasonField(suggestions: List<Text>, has_focus: Bool = true) {
  var reason = ""

  <div class="field">
    <label for="reason">"Reason"</label>
    <Combobox
      id="reason"
      name="reason"
      placeholder="Type one, or press ↓ for the usual ones"
      text={@reason}
      options={suggestions.filter(it => text_search.contains(it, @reason) and it != @reason)}
      on.input={@reason = value}
      on.pick={@reason = value}
      autofocus={has_focus}
    >
      view row(suggestion) { {suggestion} }
    </Combobox>
    <small class="muted">
      "Every coach can read this, for good. Put anything private in a note instead."
    </small>
  </div>
}
