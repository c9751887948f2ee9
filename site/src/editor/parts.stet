// The pieces that the editor's lists and forms share.
import icons { Icon }
import widgets/combobox { Option }
import widgets/dialog
import widgets/toasts
import ../book
import ../names

pub view ListHead(summary: Str, add_label: Str, on.add) {
  <header class="list-head">
    <p class="muted">{summary}</p>
    <button class="primary" on.click={on.add()}><Icon name={icons.plus}/>{add_label}</button>
  </header>
}

pub view RowButtons(name: Str, can_remove: Bool = true, on.edit, on.remove) {
  fn remove() {
    if not book.check_is_current() { return }
    toasts.show("Removed {name}. Undo brings it back.")
    on.remove()
  }

  <span class="row-buttons">
    <button class="ghost icon" aria-label="Edit {name}" on.click={on.edit()}>
      <Icon name={icons.pencil}/>
    </button>
    <button
      class="ghost icon"
      aria-label="Remove {name}"
      disabled={not can_remove}
      on.click={remove()}
    >
      <Icon name={icons.trash_2}/>
    </button>
  </span>
}

// `saved` is all that the form would overwrite, as it's saved now. If that changes while the form
// is open, the form can't be saved, since it would put the old values back.
//
// A stray click outside doesn't close this, since that would lose a half-filled form.
pub view FormDialog<T: Copy + Equal + Owned>(
  title: Str,
  saved: T,
  problem: Str?,
  on.save,
  on.close,
  children: view(),
) {
  var opened_with = saved
  live is_out_of_date = saved != @opened_with

  <dialog.AlertDialog class="form-dialog" aria-label={title} on.close={on.close()}>
    <form on.submit={if book.check_is_current() { on.save() }}>
      <h2>{title}</h2>
      children()
      if @is_out_of_date {
        <p class="alert warning" role="alert">
          "This has been changed in another tab. Cancel, and open it again to see how it stands."
        </p>
      } else if problem is some(message) {
        <p class="alert danger" role="alert">{message}</p>
      }
      <footer>
        <button type="button" on.click={on.close()}>"Cancel"</button>
        <button class="primary" disabled={@is_out_of_date}>"Save"</button>
      </footer>
    </form>
  </dialog.AlertDialog>
}

// An actor, a role or a scene, for a Picker to offer.
pub data Item { id: Int, name: Text }

pub fn role_items() -> List<Item> {
  book.play.roles.map((id, role) => Item { id: Int(id), name: role.name })
}

// The pattern stops a form from being saved while a name has been typed here but not chosen.
// `implied` count as chosen, though they're neither among the items nor shown.
pub view Picker(
  label: Str,
  items: List<Item>,
  chosen: List<Int>,
  implied: List<Item> = [],
  on.change: List<Int>,
) {
  var typed = ""

  live chips = chosen.filter_map(id => items.first_where(item => item.id == id))

  // The field leaves what's chosen out of its list, so Enter would take some other name. This goes
  // first in its place. Its value is no id, so picking it just clears what was typed.
  live repeated: List<Option> = names.already_chosen(
    @typed,
    (@chips + implied).map(it => it.name),
    items.map(it => it.name),
  ).map(name => [Option { value: "repeated", label: "{name} is already chosen" }]) else []

  <div class="picker">
    <span>{label}</span>
    <combobox.MultiSelect
      aria-label={label}
      placeholder="Type or choose"
      no_options="Nothing else matches."
      pattern=" *"
      title="Choose a name from the list, or clear this field."
      chosen={options(@chips)}
      options={@repeated + options(names.matching(items, @typed, item => item.name))}
      on.search={@typed = value}
      on.change={on.change(value.filter_map(option => option.value.to_int()))}
    />
  </div>
}

fn options(items: [Item]) -> List<Option> {
  items.map(item => Option { value: "{item.id}", label: item.name })
}
