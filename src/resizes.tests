type Few = Int where 0 <= it <= 3

test "the latest time that has come counts, and then the latest line" (lines: List<(Few, Few)>) {
  listed = List.filled_by(lines.size, at => {
    Resize { node: lines[at].0, time: lines[at].1, slots: 2, line_number: at + 1 }
  })

  resizes = Resizes.new(listed)
  for node in 0..=3 {
    var expected: Resize? = none
    for now in 0..=4 {
      expected = listed.last_where(it => it.node == node and it.time == now) else expected
      expect resizes.latest(node, now) == expected
    }
  }
}
