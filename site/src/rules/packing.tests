import ../levels
import ./sketch { build }

test "a line gives the gravity and both halves of a sketch" {
  expect unpack("pd,kl ######/#=p@pRk!/######") == Unpacked {
    gravity: [(:parlor, :down), (:kitchen, :left)],
    sketch: "###### ######\n#=@R.! #=ppk!\n###### ######",
  }
}

test "each of the fourteen comes back the same from a line" {
  house = levels.all[each(0..levels.all.size)].house()
  unpacked = unpack(pack(house))
  expect build(unpacked.sketch, unpacked.gravity) == house
}
