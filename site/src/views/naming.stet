// The field in which the draft is named.
import browser
import ../making/name { Entry, Name }
import ../state/maker

pub view Naming() {
  // What's typed can have spaces that its name lacks. It's shown until the name changes elsewhere.
  var typed = ""
  var typed_name: Name? = none

  fn take_in(text: Str, event: TextEvent) {
    caret = event.selection?.1 else text.size
    entry = Entry { before: text[..caret], after: text[caret..] }
    fitted = entry.fitted()

    // A word that's being composed may be spelled in more letters than it will have.
    @typed = if event.is_composing { text } else { fitted.text() }
    @typed_name = entry.name()
    maker.rename(@typed_name)
    if @typed != text { Window.place_caret("name", fitted.before) }
  }

  // Someone who has only gone to another window may be between two words.
  fn drop_spaces() {
    if document.has_focus() { @typed = @typed_name else "" }
  }

  <label class="naming">
    "Name"
    <input
      id="name"
      dir="auto"
      autocomplete="off"
      value={if @typed_name == maker.forest_name { @typed } else { maker.forest_name else "" }}
      on.input={take_in(value, event)}
      on.compositionend={take_in(value, event)}
      on.blur={drop_spaces()}
    />
  </label>
}
