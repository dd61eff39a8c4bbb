// Units' names: how they're read, which of them match, and which unit or group they stand for.
// Items' names match in the same way.
import unicode
import ./groups { Group, Unit }
import ./mistakes { Mistake }

// Reads units' names, such as `Main + Stunts`.
pub fn read_names(text: Str, line: Int?) -> List<Text> {
  names = text.split('+').map(name => single_spaced(name))
  if names.any(name => name_key(name).is_empty()) {
    fail Mistake { line, message: "a unit's name is missing" }
  }

  names
}

// Two names are the same unit's if they have the same key. Text that's pasted from a document can
// bring odd spaces and invisible characters with it, and nobody could see that those differ.
pub fn name_key(name: Str) -> Text { unicode.name_key(single_spaced(visible(name))) }

pub fn visible(text: Str) -> Text {
  unicode.split_where(text, char => unicode.is_default_ignorable(char)).join("")
}

pub fn single_spaced(text: Str) -> Text { unicode.words(text).join(" ") }

// Adds the unit that a line names, unless it's already there.
pub fn add_unit(edit names: List<Text>, name: Str, line: Int) {
  if find_unit(names, name) is not none { return }
  if names.size == groups.max_units {
    fail Mistake {
      line,
      message: "{name} is one unit too many: up to {groups.max_units} can share a bill",
    }
  }

  names.push(name)
}

pub fn find_unit(names: [Text], name: Str) -> Unit? {
  key = name_key(name)
  try names.find_where(each => name_key(each) == key)
}

// Like `find_unit`, but refuses any other name. `known_as` describes the units in that refusal, as
// in "the plan's units".
pub fn unit_called(names: [Text], name: Str, known_as: Str, line: Int?) -> Unit {
  find_unit(names, name)
    else fail Mistake { line, message: "{name} isn't one of {known_as}: {names.join(", ")}" }
}

// Returns the group of the units that are named, which have to be named once each.
pub fn group_called(names: [Text], named: [Text], known_as: Str, line: Int?) -> Group {
  claim if succeeds {
    every unit in 0..groups.max_units {
      groups.has(result, unit) == any name in named { find_unit(names, name) == unit }
    }
  }

  var group: Group = 0
  for done, name in named {
    // Without this, the prover doesn't always find the proof in time.
    invariant every member in 0..groups.max_units {
      groups.has(group, member) == any at in 0..done { find_unit(names, named[at]) == member }
    }

    unit = unit_called(names, name, known_as, line)
    if groups.has(group, unit) { fail Mistake { line, message: "{name} is named twice" } }
    group |= groups.alone(unit)
  }

  group
}

pub fn label_among(names: [Text], group: Group) -> Text {
  groups.members(group).map(unit => names[unit]).join(" + ")
}
