// What can happen to a save in an app that parses it as JSON, and stores it again.
import json { Tree }

// Reads every number as a 64-bit float. JavaScript writes a whole one as 2, and Python as 2.0.
pub fn through_floats(text: Str, has_points: Bool = false) -> Text {
  var tree = json.parse(text).tree()
  for path in paths_in(tree) {
    _ = tree.edit_at(path.map(step => step[..]), (edit value) => {
      number = value.as_float() else return
      value = if has_points {
        json.parse(number.to_fixed(1)).tree()
      } else {
        json.from_float(number)
      }
    })
  }

  tree.json()
}

// Two texts for each field and each item of a list, at any depth. It's left out of one, and null in
// the other.
pub fn with_one_value_lost(text: Str) -> List<Text> {
  tree = json.parse(text).tree()
  paths_in(tree).flat_map(path => {
    steps = path.map(step => step[..])
    var without = copy tree, nulled = copy tree
    expect without.remove_at(steps) is not none and nulled.put_at(steps, :null)
    [without.json(), nulled.json()]
  })
}

fn paths_in(tree: Tree) -> List<List<Text>> {
  children: List<(Text, Tree)> = match tree {
    :object(fields) => {
      List.filled_by(fields.value.names.size, n => (fields.value.names[n], fields.value.values[n]))
    }
    :list(items) => List.filled_by(items.size, n => ("{n}", items[n]))
    else => []
  }

  var paths = List<List<Text>>()
  for (step, child) in children {
    paths.push([step])
    for rest in paths_in(child) { paths.push([step] + rest) }
  }

  paths
}

expect through_floats(`{"a":[12345678901234567891,2]}`) == `{"a":[12345678901234567000,2]}`
expect through_floats(`{"a":[2]}`, has_points: true) == `{"a":[2.0]}`
expect with_one_value_lost(`{"a":[1]}`) == [`{}`, `{"a":null}`, `{"a":[]}`, `{"a":[null]}`]
