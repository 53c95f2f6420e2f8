test "a stack keeps just the wanted items" (items: List<(u8, Bool)>, kept: u8) {
  var stack = Stack<u8>.new(0)
  for (item, is_wanted) in items {
    stack.make_room(1)
    stack.push_if(item, is_wanted)
  }

  wanted = items.filter(((_, is_wanted)) => is_wanted).map(((item, _)) => item)
  expect stack.items() == wanted[..]
  stack.truncate(kept)
  expect stack.items() == wanted.first_items(kept)
}
