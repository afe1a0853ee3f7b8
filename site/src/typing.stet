// Takes back and restores what has been typed in a field, until it's confirmed. The browser's own
// Undo can't be used for that, since it has one list of steps for all the fields of a page.
import browser
import page
import extra/undo
import widgets/shortcuts

// The selection is in the browser's own units.
data Contents { text: Text, from: Int, to: Int }

// A field calls `watch` as it appears, `press` for each key, and `forget` when its typing is over.
pub helper typing_history() {
  var steps = undo.History<Contents>.new(max_steps: Size.largest())

  // What the next edit will replace. It's none for an edit that's made here, which isn't a step.
  var before_edit: Contents? = none

  pub fn forget() { @steps.clear() }

  // An `on.input` wouldn't do, since Stet puts a field's value back once that has run.
  pub fn watch(field: HTMLElement) {
    field.on_focus(_ => @before_edit = contents_of(field))
    field.on_beforeinput(event => prepare(field, event))
    field.on_input(_ => {
      if @before_edit is some(before) { @steps.record(before) }
      @before_edit = contents_of(field)
    })
  }

  fn prepare(field: Element, event: InputEvent) {
    @before_edit = contents_of(field)

    // This is the browser's own Undo, as from its menu, which may be sent to any field.
    if event.input_type.starts_with("history") {
      event.prevent_default()
      if field.matches(":focus") { _ = step(field, is_back: event.input_type == "historyUndo") }
    }
  }

  // Returns the caret's line, counted from zero, if the key changed the text. In a field with no
  // typing, the key goes on to the page.
  pub fn press(event: KeyEvent) -> Size? {
    keys = shortcuts.keys_of(event)
    if keys is not some("mod+z" | "mod+shift+z" | "mod+y") { return none }
    if not @steps.can_undo() and not @steps.can_redo() { return none }
    field = try event_of(event.handle)?.target_element
    event.prevent_default()
    event.stop_propagation()
    step(field, is_back: keys == "mod+z")
  }

  fn step(field: Element, is_back: Bool) -> Size? {
    var contents = contents_of(field)
    has_moved = if is_back { @steps.undo(edit contents) } else { @steps.redo(edit contents) }
    if not has_moved { return none }
    @before_edit = none
    put_back(field, contents)
    String.slice(contents.text, 0, contents.from).count("\n")
  }
}

fn contents_of(field: Element) -> Contents {
  if field.as<HTMLTextAreaElement>() is some(box) {
    return Contents { text: box.value, from: box.selection_start, to: box.selection_end }
  }

  line = field.as<HTMLInputElement>() else panic("only a field is typed in")
  Contents { text: line.value, from: line.selection_start else 0, to: line.selection_end else 0 }
}

// This ends in an edit, since a value that's only set isn't reported, and can't be confirmed.
fn put_back(field: Element, contents: Contents) {
  Contents { text, from, to } = contents
  if field.as<HTMLTextAreaElement>() is some(box) {
    // Typing many lines is slow, so they're set with a spare line break, which is then deleted.
    box.value = text
    box.set_range_text("\n", from, from, selection_mode: :select)
    _ = document.exec_command(:delete)
    box.set_selection_range(from, to)
  } else if field.as<HTMLInputElement>() is some(line) {
    line.select()
    _ = document.exec_command(:insert_text, text)
    line.set_selection_range(from, to)
  }
}

// A field whose typing is confirmed by Enter, or by leaving it.
pub view Field(...input) {
  live typing = typing_history()

  <input
    on.mount={@typing.watch(element)}
    on.keydown={_ = @typing.press(event)}
    // Text that isn't a number stays in the field, unconfirmed. That's only known once Enter is up.
    on.keyup={if event.key == "Enter" and not page.exists(":focus:invalid") { @typing.forget() }}
    on.blur={@typing.forget()}
    ...
  />
}
