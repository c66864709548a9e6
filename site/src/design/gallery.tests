test "every picture has several colors, and none of them swamps it" {
  picture = each(Subject.all).picture()
  counts = Color.all.map(color => skyline.windows.count(window => picture[window] == color))
  expect counts.count(count => count > 0) >= 5
  expect counts.all(count => count < skyline.windows.size * 3 / 4)
}

expect Subject.koi.next() == :butterfly
expect Subject.heart.next() == :koi
