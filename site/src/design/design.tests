import ../rules/color { Color }
import ../rules/helpers { all_in, motley }

test "one colored window is enough to keep a painting, and colors above the roofs aren't" {
  for place in 0..skyline.grid_size {
    var dabbed = all_in(:midnight)
    dabbed[place] = Color.all[1 + place % (Color.all.size - 1)]
    var design = Design { routes: Routes(), painting: dabbed, earlier: motley() }
    design.start_painting(all_in(:red))
    expect design.earlier == (if skyline.exists(place) { dabbed } else { motley() })
  }
}
