import test_tabs { open_tab, wait }
import ./design/gallery { Subject }
import ./looking { draw, open_city, papers_in, sample_windows }

with test_tabs

test "confetti becomes the picture, and then dissolves" {
  set_time_limit(3m)
  tab = open_city()
  picture = Subject.all[0].picture()
  intended = sample_windows().map(window => picture[window])
  draw(tab)
  expect papers_in(tab, sample_windows()) != intended
  wait(14s)
  draw(tab)
  expect papers_in(tab, sample_windows()) == intended
  wait(7s)
  draw(tab)
  expect papers_in(tab, sample_windows()) != intended
}

test "a browser with no GPU is told that it needs one" {
  expect open_tab("/").is_visible("This page needs WebGPU.")
}
