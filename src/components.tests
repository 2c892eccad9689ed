test "nodes are connected only if each leads to the others that share its label" {
  ring_and_tail: List<List<Int>> = [[1], [2], [0, 3], []]
  expect are_connected(ring_and_tail, [1, 1, 1, 0])
  expect not are_connected(ring_and_tail, [0, 0, 0, 0])
  expect not are_connected([[], [0]], [0, 0])
  expect not are_connected([[1], [0], [3], [2]], [0, 0, 0, 0])
  expect are_connected([], [])
}
