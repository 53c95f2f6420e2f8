// A list for picking items out by a test that's too hard to predict. Every item is written, and
// only the size depends on the test.

pub type Stack<T: Plain> { slots: List<T>, filler: T, pub readonly size: Size }
  claim @size <= @slots.size

pub fn Stack.new(filler: T) -> Stack<T> { Stack { slots: [], filler, size: 0 } }

pub inline fn Stack.items(self) -> [T] { @slots[..@size] }

// This has to come before so many calls of `push_if`.
pub inline fn Stack.make_room(edit self, count: Size) {
  claim identical(@items(), (old self).items())

  if @size + count > @slots.size { @slots.grow_to(2 * (@size + count), @filler) }
}

pub inline fn Stack.push_if(edit self, item: T, is_wanted: Bool) {
  claim identical(
    @items(),
    if is_wanted { (old self).items() + [item] } else { (old self).items() },
  )

  @slots[@size] = item
  @size += Int(is_wanted)
}

pub inline fn Stack.truncate(edit self, size: Size) { @size = min(@size, size) }
