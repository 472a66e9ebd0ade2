fn written(text: [u8]) -> List<u8> {
  var out = List<u8>()
  put_block(edit out, text)
  out
}

expect written("") == [0]
expect written("abc") == concat([[1], "abc", [0; 13]])
expect [16, 17, 4080].map(size => written("x".repeat(size)).size) == [17, 33, 4081]

test "a block's text reads back" {
  text = "x".repeat(each(0, 1, 15, 16, 17, 4080))
  expect block_text(written(text)) == text.bytes
}

test "the splitter waits for the whole of a block" {
  var splitter = Splitter(3)
  block = written("hi")
  expect splitter.next("") is none
  expect splitter.next("ab") == Piece { content: :audio, size: 2 }
  expect splitter.next(concat(["c", block])) == Piece { content: :audio, size: 1 }
  expect splitter.next(block[..16]) is none
  expect splitter.next(block) == Piece { content: :block, size: 17 }
  expect splitter.next("defg") == Piece { content: :audio, size: 3 }
}
