import ./helpers { at, drawn }

test "a sketch gives the pieces, the rooms and their gravity" {
  made = build("@A.!  ppk!\n#=B.  #=kk", [(:kitchen, :left)])
  expect drawn(made) == "@A.! #=B."
  expect made.plan.room_at(at(1, 0)) == :parlor and made.plan.room_at(at(2, 0)) == :kitchen
  expect made.plan.room_at(at(1, 1)) is none and made.plan.tile(at(-1, 0)) == :wall
  expect made.gravity(:parlor) == :down and made.gravity(:kitchen) == :left
  expect not made.is_cat_out()
}

test "a block can't be put on a piece, a wall, a stair or the front door" {
  var made = build("A#=!.  p#=!p", [])
  expect not made.add(Piece { kind: :block('B'), at: at(each(0..4), 0) })
  expect made.add(Piece { kind: :basket, at: at(3, 0) })
  expect made.is_cat_out()
}
