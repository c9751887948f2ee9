import test_tabs { css, in_row, open_tab }

with test_tabs

test "a running time of 2.5 is refused with a reason" {
  tab = open_tab("/play")
  tab.click("Edit The Gong")
  tab.type("Running time in minutes", "2.5")
  tab.click("Save")
  expect tab.texts(css("form [role=alert]")) == ["Enter whole minutes, from 1 to 600."]
}

table Field | part: Str | opener: Str     | label: Str                | low: Int | high: Int {
  running   | "scenes"  | "Edit The Gong" | "Running time in minutes" | 1        | 600
  dress     | "roles"   | "Edit Risi"     | "Minutes to dress"        | 0        | 120
  undress   | "roles"   | "Edit Risi"     | "Minutes to undress"      | 0        | 120
}

test "each field for minutes says what it takes, and takes just that" {
  set_time_limit(2m)
  field = each(Field.all)
  range = "from {field.low} to {field.high}."
  tab = open_tab("/play?part={field.part}")
  tab.click(field.opener)

  // The table has all of this form's numbers.
  expect tab.count(css("form [inputmode]")) == Field.all.count(other => other.part == field.part)
  expect tab.has_text(css("form"), "Whole minutes, {range}")
  for typed in ["2.5", "2,5", "two", "5 min", "{field.low - 1}", "{field.high + 1}"] {
    tab.type(field.label, typed)
    expect tab.count(css("form [role=alert]")) == 0
    tab.click("Save")
    expect tab.texts(css("form [role=alert]")) == ["Enter whole minutes, {range}"]
    expect tab.value(field.label) == typed and tab.is_focused(field.label)
  }

  for minutes in [field.low, field.high] {
    tab.type(field.label, "{minutes}")
    tab.click("Save")
    tab.click(field.opener)
    expect tab.value(field.label) == "{minutes}"
  }
}

test "a further costume's minutes are refused in the same way" {
  tab = open_tab("/play?part=roles")
  tab.click("Edit Risi")
  tab.click("Add a costume")
  tab.type("Costume’s name", "gele")
  field = in_row("Costume 2", each("Minutes to dress", "Minutes to undress"))
  for typed in ["2.5", "121"] {
    tab.type(field, typed)
    tab.click("Save")
    expect tab.texts(css("fieldset [role=alert]")) == ["Enter whole minutes, from 0 to 120."]
    expect tab.is_focused(field) and tab.is_disabled("Undo")
  }
}
