import ./model { cut_bar }

test "a saved model reads back, and a part of one doesn't" {
  saved = encode(cut_bar())
  expect decode(saved) == cut_bar()
  for size in 0..saved.size { expect decode(saved[..size]) is none }
}

test "a saved model is refused if any bit of it is flipped" {
  var saved = encode(cut_bar())
  for at in 0..saved.size {
    for bit in 0..8 {
      saved[at] ^= u8(1 << bit)
      expect decode(saved) is none
      saved[at] ^= u8(1 << bit)
    }
  }
}

test "a model that refers to a row that it doesn't have is refused" {
  var model = cut_bar()
  match each(0..3) {
    0 => model.solids[0].corners[0] = 16
    1 => model.faces[0].corners[0] = 16
    else => model.faces[0].solid = 2
  }

  expect decode(encode(model)) is none
}
