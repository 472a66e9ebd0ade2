fn id3(rest: [u8]) -> List<u8> { concat(["ID3", rest]) }

test "the size has seven bits to a byte, with the most significant first" {
  version: u8 = each(2, 3, 4)
  expect length(id3([version, 0, 0, 0, 0, 0, 0])) == 10
  expect length(id3([version, 254, 0, 1, 2, 3, 4])) == 2_130_318
}

test "only version 4 has a footer, and only if its flag is set" {
  expect length(id3([4, 0, 16, 0, 0, 0, 0])) == 20
  expect length(id3([4, 0, 255, 127, 127, 127, 127])) == 268_435_475
  expect length(id3([4, 0, 255 - 16, 0, 0, 0, 0])) == 10
  expect length(id3([each(2, 3), 0, 255, 0, 0, 0, 0])) == 10
}

test "audio of under ten bytes has no tag" {
  expect length(id3([3, 0, 0, 0, 0, 0, 0])[..each(0..10)]) == 0
}
