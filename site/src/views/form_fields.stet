// The controls that the calls and the packing totals both use.
import icons { Icon }
import text_search
import widgets/combobox
import ../rules/drafts { Field, Problem }

// Suggests the names that are in use, so that one part doesn't end up with two.
pub view NameField(label: Str, edit name: Text, known: [Text], ...combobox.Combobox) {
  live matches = known.filter(other => other != @name and text_search.contains(other, @name.trim()))

  <label>
    {label}
    <combobox.Combobox
      text={@name}
      options={@matches}
      on.input={@name = value}
      on.pick={@name = value}
      ...
    >
      view row(option) { {option} }
    </combobox.Combobox>
  </label>
}

pub view FieldMessage(problem: Problem?, field: Field) {
  if problem is some(found) and found.field == field {
    <small class="field-error" role="alert">{found.message}</small>
  }
}

// An edit's form keeps the entry as it was opened, while another tab or an Undo may change it.
pub view ChangedWarning(noun: Str) {
  <p class="alert warning" role="alert">
    "This {noun} has been changed or deleted since you opened it. Saving will put back what's here."
  </p>
}

pub view RowButtons(name: Str, on.edit, on.delete) {
  <span class="row-buttons">
    <button class="ghost icon small" aria-label="Edit {name}" on.click={on.edit()}>
      <Icon name={icons.pencil}/>
    </button>
    <button class="ghost icon small" aria-label="Delete {name}" on.click={on.delete()}>
      <Icon name={icons.trash_2}/>
    </button>
  </span>
}

// `form_id` sets a form's fields apart from those of another that's open at the same time.
pub fn focus_field(form_id: Str, field: Field) { Window.focus("{form_id}-{field.name}") }
