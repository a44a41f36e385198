// The fourteen houses, in the order that they're played. Links go by a house's place in this list,
// and what's saved goes by its title, so neither can change. rules/sketch.stet says how to read the
// sketches.
import ./rules/grid { Direction }
import ./rules/house { House }
import ./rules/plan { Room }
import ./rules/sketch

// A Level is a puzzle as it was set, and never changes. A House is one position in playing it, and
// each word gives another. `par` is the fewest words that get the cat out.
pub data Level { title: Text, note: Text, par: Int, gravity: List<(Room, Direction)>, sketch: Text }

// The position that play starts from.
pub fn Level.house(self) -> House { sketch.build(@sketch, @gravity) }

pub const all: List<Level> = [
  Level {
    title: "Catnap",
    note: "Get the cat to the red door. Drag across C, A, T, and that room will fall the way you read.",
    par: 1,
    gravity: [(:parlor, :down), (:library, :up), (:attic, :right), (:kitchen, :down)],
    sketch: """
      ############  ############
      ###...Z#...#  ###aaaa#kkk#
      ###........#  ###aaaaakkk#
      #=###.##...#  #=###l##kkk#
      #==...Z#..Z#  #==llll#kkk#
      #.==...#..=#  #p==lll#kk=#
      #..==..#.==#  #pp==ll#k==#
      #@CAT..#.=##  #ppppll#k=##
      ########!###  ########!###
      """,
  },
  Level {
    title: "Either Way",
    note: "A word can be read backward, and down is wherever you were heading.",
    par: 1,
    gravity: [(:parlor, :down), (:greenhouse, :down)],
    sketch: """
      #########  #########
      #..#....#  #gg#pppp#
      #....@..#  #ggppppp#
      #..=STAR#  #gg=pppp#
      #=.######  #=g######
      ##!######  ##!######
      """,
  },
  Level {
    title: "The Door in the Ceiling",
    note: "Words run up and down too, and blocks that fall can land in new ones.",
    par: 2,
    gravity: [(:parlor, :left), (:kitchen, :right)],
    sketch: """
      ######!##  ######!##
      #...=..T#  #ppp=kkk#
      #@ELEMON#  #ppppkkk#
      #...==.E#  #ppp==kk#
      #S...==M#  #pppp==k#
      #########  #########
      """,
  },
  Level {
    title: "Two Trapdoors",
    note: "A block that tumbles through a doorway falls the next room's way.",
    par: 2,
    gravity: [(:library, :down), (:attic, :up)],
    sketch: """
      #########  #########
      ##O@.R.=#  ##aaaaa=#
      ##...C==#  ##aaaa==#
      ###.#L###  ###a#a###
      #=...O..#  #=llllll#
      #==..C..!  #==lllll!
      #===TKAP#  #===llll#
      #########  #########
      """,
  },
  Level {
    title: "On the Threshold",
    note: "A word may cross a doorway, but it turns only the room of its first letter.",
    par: 2,
    gravity: [(:kitchen, :right), (:greenhouse, :right)],
    sketch: """
      ##########  ##########
      #..==...S#  #gg==kkkk#
      #...==...#  #ggg==kkk#
      #REWARDS@#  #ggggkkkk#
      #=..A#...#  #=ggg#kkk#
      #==.W#.O=#  #==gg#kk=#
      ####!#####  ####!#####
      """,
  },
  Level {
    title: "Back Stairs",
    note: "Not every word helps. Look at where the basket would go before you let go.",
    par: 3,
    gravity: [(:parlor, :left), (:library, :up), (:attic, :down)],
    sketch: """
      ##########  ##########
      ###....=##  ###aaaa=##
      ###.....##  ###aaaaa##
      #==.##O###  #==a##a###
      #T==.LTS=#  #p==llll=#
      #O.==.AS@#  #pp==llll#
      #SPOO.P.D#  #ppppllll#
      #L...==..#  #pppp==ll#
      ###!######  ###!######
      """,
  },
  Level {
    title: "Round and Round",
    note: "A block that circles stops at the first square it sees twice, until your next word.",
    par: 3,
    gravity: [(:parlor, :down), (:kitchen, :right), (:library, :right), (:attic, :up)],
    sketch: """
      ##########  ##########
      #=..#WOLF#  #=pp#llll#
      #.....STO#  #ppllllll#
      #..==#R###  #pp==#a###
      #..===YAT#  #pp===aaa#
      ##.#==W..!  ##p#==aaa!
      #...@PE.=#  #kkkkkaa=#
      #...#..==#  #kkk#aa==#
      ##########  ##########
      """,
  },
  Level {
    title: "The Potting Shed",
    note: "A short word inside a long one leaves different blocks behind.",
    par: 3,
    gravity: [(:parlor, :down), (:kitchen, :left), (:greenhouse, :right)],
    sketch: """
      ###########  ###########
      #....==TP.#  #gggg==kkk#
      #...==AI..#  #ggg==kkkk#
      #R@TKITTEN#  #gggkkkkkk#
      #.==O.==.##  #g==kk==k##
      #==.#.=...#  #==p#p=ppp#
      ##........#  ##pppppppp#
      ##SPO.N=..!  ##ppppp=pp!
      ###########  ###########
      """,
  },
  Level {
    title: "Bottom to Top",
    note: "The cat is so near the door. The first word may not be.",
    par: 4,
    gravity: [(:parlor, :left), (:library, :right), (:attic, :right)],
    sketch: """
      ####!####  ####!####
      ##...N=##  ##aaaa=##
      ##..@IE##  ##aaaaa##
      #==.#.###  #==a#a###
      #.==..LS#  #l==llll#
      #...POAL#  #lllllll#
      #....==E#  #llll==l#
      ##.#==E.#  ##l#==pp#
      #PCARPET#  #ppppppp#
      #=P.....#  #=pppppp#
      #########  #########
      """,
  },
  Level {
    title: "Crossed Flights",
    note: "Four rooms, and no two of them agree.",
    par: 4,
    gravity: [(:kitchen, :down), (:library, :left), (:attic, :right), (:greenhouse, :up)],
    sketch: """
      ###########  ###########
      #..==N==SE#  #ll==a==gg#
      #HUG=YDIT@#  #lll=aaggg#
      #PEE.LS=..#  #lllaaa=gg#
      #..==T==..#  #ll==a==gg#
      #.==.I.==.#  #l==kkk==g#
      #....M....#  #llkkkkkgg#
      #==..E..==#  #==kkkkk==#
      #####!#####  #####!#####
      """,
  },
  Level {
    title: "The Long Gallery",
    note: "Sometimes the way out starts by going further in.",
    par: 4,
    gravity: [(:parlor, :down), (:library, :right), (:attic, :left), (:greenhouse, :up)],
    sketch: """
      ############  ############
      ######....=#  ######aaaa=#
      ######S....#  ######aaaaa#
      #=@NR#==.###  #=ggg#==a###
      #.TS.AY==..#  #gggggl==ll#
      #.B.==....R#  #ggg==lllll#
      ##U==..#...#  ##g==pp#lll#
      !.N..LE.VER#  !ppppppplll#
      #=S.OP==####  #=pppp==####
      ############  ############
      """,
  },
  Level {
    title: "Five Opinions",
    note: "Five rooms, and only one good way to begin.",
    par: 5,
    gravity: [
      (:parlor, :right), (:kitchen, :right), (:library, :left), (:attic, :down), (:greenhouse, :up),
    ],
    sketch: """
      ###########  ###########
      #....#.SS.#  #aaaa#gggg#
      #.......W.#  #aaaaagggg#
      #=...==.A.#  #=aaa==ggg#
      #==O#.==R##  #==a#k==g##
      #RAT#..=.D#  #lll#kk=pp#
      #@PEL.OOPT#  #llllkkkpp#
      #...==MALM#  #lll==kkpp#
      #..==..#.P#  #ll==kk#pp#
      ########!##  ########!##
      """,
  },
  Level {
    title: "The Winter Garden",
    note: "The front door opens only for the cat, so the blocks that are piled on it will have to go.",
    par: 5,
    gravity: [
      (:parlor, :right), (:kitchen, :down), (:library, :right), (:attic, :up), (:greenhouse, :left),
    ],
    sketch: """
      ###########  ###########
      ##=ST#...##  ##=pp#lll##
      #.EZOONRS=#  #ppplllll=#
      #..O==#E###  #ppp==#a###
      #..P=CREAM#  #ppp=ggaaa#
      #=D@ITAW..#  #=ppgggaaa#
      ###M#I=R..#  ###p#g=aaa#
      #..E...D..#  #kkkkkkaaa#
      #=.R.==D.=#  #=kkk==aa=#
      ###!#######  ###!#######
      """,
  },
  Level {
    title: "Relativity",
    note: "One last house. Whatever you do, don't wake the cat.",
    par: 6,
    gravity: [
      (:parlor, :left), (:kitchen, :down), (:library, :right), (:attic, :down), (:greenhouse, :up),
    ],
    sketch: """
      ############  ############
      ###....E.###  ###aaaaaa###
      ###=...@.###  ###=aaaaa###
      #..==.#N#NI#  #ll==a#a#gg#
      #...==STEEP#  #lll==ggggg#
      #...IO.==EK#  #llllpp==gg#
      #=.#...==N##  #=l#ppp==g##
      #==...==...#  #==ppp==kkk#
      #ODRAD..W.R#  #ppppppkkkk#
      #LOOP==.E.W#  #pppp==kkkk#
      #########!##  #########!##
      """,
  },
]
