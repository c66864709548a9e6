import shading { vec2 }
import ../layout { center_of }
import ../rules/helpers { all_in, at, shafts }

test "a stroke is drawn on the design that it ends on, and not the one that it began on" {
  var draft = Draft(:cut, center_of(at(2, 13)), Design { routes: shafts([2, 3]) }, :koi)
  draft.extend(center_of(at(2, 0)) + vec2(0, 1))
  expect draft.applied_to(Design { routes: shafts([2, 3]) }) == Design { routes: shafts([3]) }
  expect draft.applied_to(Design { routes: shafts([1, 2]), painting: all_in(:red) })
    == Design { routes: shafts([1]), painting: all_in(:red) }
}

test "a brush starts from the gallery's picture, unless it changes no window" {
  unpainted = Design { routes: shafts([2]) }
  var draft = Draft(:paint(:lime, 0.5), vec2(-33, -31), unpainted, :owl)
  expect draft.applied_to(unpainted) == unpainted

  var expected = Subject.owl.picture()
  expected[at(2, 13)] = :lime
  draft.extend(vec2(center_of(at(2, 13)).x, -31))
  draft.extend(center_of(at(2, 13)))
  expect draft.applied_to(unpainted).painting == expected
}

test "a brush on the gallery sets a kept painting aside, unless it changes no window" {
  owl = Subject.owl.picture()
  kept = Design {
    routes: shafts([2]),
    painting: all_in(:red),
    is_put_away: true,
    earlier: all_in(:jade),
  }

  same_paper = Draft(:paint(owl[at(2, 3)], 0.5), center_of(at(2, 3)), kept, :owl)
  expect same_paper.applied_to(kept) == kept

  var dabbed = copy owl
  dabbed[at(2, 3)] = :lime
  expect Draft(:paint(:lime, 0.5), center_of(at(2, 3)), kept, :owl).applied_to(kept)
    == Design { routes: shafts([2]), painting: dabbed, earlier: all_in(:red) }
}

test "a brush stroke that ends on the gallery starts a new painting, and keeps the one it began on" {
  var design = Design { routes: shafts([2]), painting: all_in(:red) }
  draft = Draft(:paint(:lime, 0.5), center_of(at(2, 3)), design, :owl)
  design.show_gallery()
  var dabbed = Subject.owl.picture()
  dabbed[at(2, 3)] = :lime
  expect draft.applied_to(design)
    == Design { routes: shafts([2]), painting: dabbed, earlier: all_in(:red) }
}
