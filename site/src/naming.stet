// The dialog that asks for a dress's name.
import browser
import widgets/dialog
import ./name { Name, longest_name }

// `offered` may come a moment late, and never replaces what has been typed by then.
pub view NameDialog(title: Str, accept: Str, offered: Text?, on.name: Name, on.close) {
  var typed: Text? = none
  var was_refused = false
  live text = @typed else (offered else "")
  live is_wrong = @was_refused and name.from_typed(@text) is none

  task select_the_offer {
    restart on offered

    await next_draw()
    if @typed is none { document.element("input#dress-name").select() }
  }

  fn submit() {
    if name.from_typed(@text) is some(chosen) { on.name(chosen) } else { @was_refused = true }
  }

  <dialog.Dialog class="naming" aria-label={title} on.close={on.close()}>
    <form on.submit={submit()}>
      <h2>{title}</h2>
      <label>
        "Name"
        <input
          id="dress-name"
          autocomplete="off"
          autofocus
          aria-invalid={@is_wrong}
          value={@text}
          on.input={@typed = value}
        />
      </label>
      if @is_wrong {
        <p class="danger" role="alert">
          "A name needs 1 to {longest_name} characters, besides any spaces at its ends."
        </p>
      }
      <footer>
        <button type="button" on.click={on.close()}>"Cancel"</button>
        <button class="primary" disabled={@typed is none and offered is none}>{accept}</button>
      </footer>
    </form>
  </dialog.Dialog>
}
