// Edits to the sample files. Each names what it changes, and panics if the sample doesn't have it.
import json { Tree }

// A path is a field's names joined by dots, in which `*` stands for every member. A value is JSON.
pub type Edit =
  | set(path: Text, value: Text)
  | add(path: Text, value: Text)  // The new field comes last.
  | remove(path: Text)

pub fn edited(file: Str, edits: [Edit]) -> Text {
  var root = json.decode<Tree>(file)
  for change in edits {
    match change {
      :set(path, _) | :add(path, _) | :remove(path) => apply(edit root, path, change)
    }
  }

  root.json()
}

pub fn changed(file: Str, path: Str, value: Str) -> Text { edited(file, [:set(path, value)]) }

// Renames a line or other gear wherever it's named, even if the new name is taken.
pub fn renamed(file: Str, name: Str, new_name: Str) -> Text {
  if not file.contains("\"{name}\"") { panic("the sample lacks a name that's to be changed") }
  file.replace("\"{name}\"", "\"{new_name}\"")
}

fn apply(edit parent: Tree, path: Str, change: Edit) {
  (name, rest) = path.cut('.')
  if rest is some(below) {
    members = parent.root().entries().map(member => "{member.name}")
    matches = members.filter(member => name == "*" or member == name)
    if matches.is_empty() { panic("the sample lacks a part of an edit's path") }
    for member in matches {
      _ = parent.edit_at([member], child => apply(edit child, below, change))
    }

    return
  }

  if (parent.get(name) is none) != (change is :add(_, _)) {
    panic("the sample lacks a field that's to be changed, or has one that's to be added")
  }

  match change {
    :set(_, value) | :add(_, value) => _ = parent.put(name, json.decode<Tree>(value))
    :remove(_) => _ = parent.remove(name)
  }
}

test "an edit changes just the fields that it names" {
  file = `{"a": {"x": 1, "y": 2}, "b": {"x": 1}}`
  expect edited(file, [:set("*.x", "3"), :remove("a.y"), :add("b.z", "[4]")])
    == `{"a":{"x":3},"b":{"x":3,"z":[4]}}`
}
