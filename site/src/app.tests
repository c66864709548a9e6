import shading { vec2 }
import test_tabs { becomes_true, open_tab, role, wait }
import ./design/gallery { Subject }
import ./design/weaving
import ./layout
import ./rules/helpers { at }
import ./testing/looking { brightness_at, color_at, draw, paper_at, papers_in, sample_windows }
import ./testing/visiting { choose, open_city, title }

with test_tabs

test "confetti becomes the picture, and then dissolves" {
  set_time_limit(12m)
  tab = open_city()
  picture = Subject.all[0].picture()
  intended = sample_windows().map(window => picture[window])
  draw(tab)
  expect papers_in(tab, sample_windows()) != intended
  wait(14s)
  draw(tab)
  expect papers_in(tab, sample_windows()) == intended
  wait(7s)
  draw(tab)
  expect papers_in(tab, sample_windows()) != intended
}

test "the gallery shows its pictures in turn, and then starts again" {
  set_time_limit(12m)
  tab = open_city()
  choose(tab, "Chains", "Straight up")
  choose(tab, "Picture", "The Flying Heart")
  var titles = List<Text>()
  for _ in 0..8 {
    last = title(tab)
    expect becomes_true(20s, () => tab.has_text(role(:timer), "now!"))
    expect title(tab) == last and becomes_true(20s, () => title(tab) != last)
    titles.push(title(tab))
  }

  expect titles == [
    "The Koi", "The Butterfly", "Sunrise", "The Owl", "The Lotus", "The Dragon", "After the Rain",
    "The Flying Heart",
  ]
}

test "a browser with no GPU is told that it needs one" {
  expect open_tab("/").is_visible("This page needs WebGPU.")
}

test "the moon is up, and there's a lit archway at just the doors that the routes have" {
  set_time_limit(12m)
  tab = open_city()
  draw(tab)
  expect paper_at(tab, vec2(-33, -31)) == :white and paper_at(tab, vec2(33, -31)) == :midnight

  offices = weaving.weave(1).offices
  for column in 0..12 {
    is_lit = brightness_at(tab, layout.street_door(column) - vec2(0, 0.25)) > 120
    expect is_lit == offices[column].has_street_door
  }
}

test "on the beat, the rooms fill with light and the river mirrors the picture" {
  set_time_limit(12m)
  tab = open_city()
  room_corner = layout.center_of(at(52, 13)) - vec2(0.3, 0.3)
  draw(tab)
  expect brightness_at(tab, room_corner) < 170
  wait(14s)
  draw(tab)
  expect paper_at(tab, room_corner) == :white

  // Ripples change how bright the water is, but not its hue.
  (below_fish, below_open_water) = (color_at(tab, vec2(2, 8.7)), color_at(tab, vec2(-7, 3.2)))
  expect below_fish.r > below_fish.b + 15
  expect below_open_water.b > below_open_water.r + 15
}
