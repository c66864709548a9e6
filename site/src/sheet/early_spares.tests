import ../rules/routes { Routes }
import ./sheet { door_listing }

test "all of a door's spares are early if it has no lantern of the picture" {
  doors = [door_listing([1, 2, 5])]
  sheet = Sheet { title: "", routes: Routes(), beat: 30, doors, out_of_reach: 0 }
  expect without_early_spares(sheet, [4]).doors == [door_listing([5])]
  expect without_early_spares(sheet, [5]).doors[0].opening() is none
}
