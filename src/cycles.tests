test "a file that's included twice isn't a circle" {
  expect find([[1, 2, 1], [3], [3], []]) is none
  expect find([]) is none
}

test "a circle is reported without the files that lead to it" {
  expect find([[0]]) == [0]
  expect find([[1], [4, 2], [3], [1], []]) == [1, 2, 3]
}

test "a long chain is followed to its end" {
  var includes =
    List.filled_by<List<Size>>(2_000, file => if file < 1_999 { [file + 1] } else { [] })
  expect find(includes) is none
  includes[1_999].push(0)
  expect find(includes)?.size == 2_000
}
