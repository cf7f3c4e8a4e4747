test "each word's patch is on the fingertip, around its own center" {
  for index, center in patch_centers {
    expect is_on_fingertip(center) and patch_at(center) == index
  }
}

test "a word turns the ridges in its own patch, and leaves the middle of every other nearly alone" {
  plain: Bends = [0; word_count]
  for bent in 0..word_count {
    var bends = copy plain
    bends[bent] = 100
    for index, center in patch_centers {
      turn = direction_at(center, bends) - direction_at(center, plain)
      expect if index == bent { turn > 0.9 } else { turn < 0.35 }
    }
  }
}
