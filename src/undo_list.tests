type Index = Int where 0 <= it < 3
type Step = set(Index, u8) | save | roll_back

test "rolling back gives the items as they were" (steps: List<Step>) {
  var list = UndoList<u8>.new([0, 0, 0]), saved = List<(Checkpoint, List<u8>)>()
  for step in steps {
    match step {
      :set(index, value) => {
        list.set(index, value)
        expect list.items[index] == value
      }
      :save => saved.push((list.checkpoint(), list.items))
      :roll_back => if saved.pop() is some((checkpoint, items)) {
        list.roll_back(checkpoint)
        expect list.items == items
      }
    }
  }
}
