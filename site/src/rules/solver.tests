import ./helpers { at }
import ./sketch { build }

test "it picks the reading that leads to the door" {
  expect solve(build("!RAT@ !pppp", [])) == [Line { start: at(3, 0), direction: :left, length: 3 }]
}

test "it takes one long word over two short ones" {
  expect solve(build("@CARPET! ppppppp!", []))?.size == 1
}

test "it finds a word that only forms after a fall" {
  expect solve(build("@DO.CATG! pppppppp!", []))?.size == 2
}

test "it says when there's no way out" {
  expect solve(build(each("!CAT@ !pppp", "@XYZ! pppp!"), [])) is none
}

test "a cat that's already out needs no words" { expect solve(build("CAT@ ppp!", []))?.size == 0 }
