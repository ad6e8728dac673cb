// The field in which the draft is named.
import browser
import ../making/name { Entry, Name }
import ../state/maker

pub view Naming() {
  // What's typed can have spaces that its name lacks. It's shown until the name changes elsewhere.
  var typed = ""
  var typed_name: Name? = none

  // The caret can be anywhere in a word that's being composed, so it doesn't show where that ends.
  var after_word = ""

  fn take_in(text: Str, event: TextEvent, is_word: Bool) {
    entry = Entry.of(text, if is_word { @after_word } else { after_caret(text, event) })
    fitted = entry.fitted()

    // A word that's being composed may be spelled in more letters than it will have.
    @typed = if event.is_composing { text } else { fitted.text() }
    @typed_name = entry.name()
    maker.rename(@typed_name)
    if @typed != text { Window.place_caret("name", fitted.before) }
  }

  // Someone who has only gone to another window may be between two words, so their spaces stay. A
  // word is cut here too, since a Tab out of the page doesn't end its composition.
  fn tidy() {
    fitted = Entry.of(@typed, @after_word).fitted()
    @typed = if document.has_focus() { @typed_name else "" } else { fitted.text() }
  }

  <label class="naming">
    "Name"
    <input
      id="name"
      dir="auto"
      autocomplete="off"
      value={if @typed_name == maker.forest_name { @typed } else { maker.forest_name else "" }}
      on.compositionstart={@after_word = after_caret(value, event)}
      on.input={take_in(value, event, is_word: event.is_composing)}
      on.compositionend={take_in(value, event, is_word: true)}
      on.blur={tidy()}
    />
  </label>
}

fn after_caret(text: Str, event: TextEvent) -> Text { text[(event.selection?.1 else text.size)..] }
