// The twelve villages, from the easiest to the hardest. maps.stet explains the symbols.
import ./maps { Puzzle }
import ./records { Course }

// Every map is this many squares across and down.
pub const columns = 18
pub const rows = 12

// `par` is the fewest moves that will do, which a test checks with the solver.
pub data Level { name: Text, advice: Text, par: Int, map: Text }

pub fn Level.puzzle(self) -> Puzzle {
  maps.read(@map) catch problem { panic("the map of {@name} is bad: {problem}") }
}

pub fn Level.course(self) -> Course { Course { key: @name, par: @par } }

pub const all: List<Level> = [
  Level {
    name: "Little Budging",
    advice: "Follow the lane to the hill road. The tip sails over garden walls, but never through a house.",
    par: 13,
    map: """
      .HH.....HH....TT.T
      #HH.####HH........
      #HH.####.##HHHHT..
      ++R++F+++++HHHHTT.
      HH~~HH..+.#.......
      HH~~HH..+.#.####..
      HH~~####+...####.T
      ...T####+++++.....
      T.....HH....+#wHHH
      T..T....w...+#.HHH
      .TTTHHH..HH.+.....
      ....HHH..HH.X..HH.
      """,
  },
  Level {
    name: "Haywain End",
    advice: "Only the blade's ends can shove a wagon. Sweep these aside before the striped girder meets them.",
    par: 16,
    map: """
      ...HH.TTHHH.X..TT.
      ..THH...HHH.+..HHT
      ...HH..##...+..HH.
      ...T..w##...+.....
      T....w+++++++####.
      ....~~+...##.####.
      HHHH~~+..HH..HHT..
      HHHH~~+..HH####.T.
      +R++F++++++####...
      #H###.####..HH....
      #H###.####..HHT..T
      #..HH.HH.T..HH...T
      """,
  },
  Level {
    name: "Backwater",
    advice: "Somebody loaded it the wrong way round, and it has to go up the hill tip first.",
    par: 22,
    map: """
      TT.T..TT.T...X..T.
      TTHHHH....HH.+...T
      ..HHHH.HH.T..+HHT.
      .......HH..HH+###T
      T.HHH###+..HH+..HH
      ..HHH.~~+..HH+####
      ..###.~~+....+####
      ..###.~~W....+....
      ..++F++R++++++....
      .HH..+....####HH..
      .HH..+..H.####HH..
      .HH##+##H.........
      """,
  },
  Level {
    name: "Swinging Sodbury",
    advice: "A gate swings away from whichever end pushes it. Opening one lane may shut another.",
    par: 21,
    map: """
      T.....T.HHH.X.HHT.
      .TTT....HHH.+...T.
      ....HHH.##..+#HH.T
      ....HHH.##..+#HHT.
      HHH..##++++++#HH.T
      HHH.T##+....+.....
      ####H..+....+~~~..
      ####H..+.o.o+~~~.T
      +R++F++++G+G+###..
      HH####..####.HHHHT
      HH####..####.HHHH.
      HH.HH....HH......T
      """,
  },
  Level {
    name: "Fingerpost Cross",
    advice: "Drivers obey signposts. Each time an end passes over one, it turns a quarter clockwise.",
    par: 19,
    map: """
      T..TTT.HHH.X.HHHT.
      ..T..TTHHH.+.HHH.T
      ..HH....###+##T.T.
      ..HH..THHHH+##....
      .THH...HHHH+##....
      H.####~~~..+..HHH.
      H.####~~~..+##HHH.
      +R++F++++++^+++...
      HHH...+...s.H####.
      HHH...+.....H####.
      ..####+##HH...HHH.
      ..####.##HH.T.HHH.
      """,
  },
  Level {
    name: "Much Meddling",
    advice: "It's haymaking on the green. Tidy up one side from the other.",
    par: 21,
    map: """
      .....THH.X.....TT.
      ..HHH.#..+...HHH..
      .THHH.#..+.w.HHH..
      T..T..+++++++..TT.
      T.###.+...##+####.
      ..###.+..HH.+####.
      ~~~H.w+..HH#+.HHHH
      ~~~H..+..HH#+.HHHH
      +R++F++++++++..T.T
      ......w.##w.####T.
      HH......##..####..
      HH.HHT..##HH.HH.T.
      """,
  },
  Level {
    name: "Narrow Squeak",
    advice: "Two wagons on the high road. The low road leads nowhere, but it has its uses.",
    par: 22,
    map: """
      ..T..........X...T
      ..TT.HHH..T..+..HH
      ..HH.HHH..THH+##HH
      ..HH####.....+##HH
      ...T####.w...+....
      HHH..+++W+++++####
      HHH..+...+....####
      +R++F++++++++..HH.
      H#..##HH.##~~~.HH.
      H#HH##...##~~~###T
      .#HH.HHHH##...###.
      TT.T.HHHHT.T..T...
      """,
  },
  Level {
    name: "Latchkey Parva",
    advice: "The way you can't go may be just the place to swing from.",
    par: 25,
    map: """
      .##....T..T.....T.
      H##..####..####.TT
      H##..####..####...
      +R++F+++++G+HH..T.
      .HH#..+..Ho+####.H
      .HH#.w+..H.+####.H
      .HH#..+..o.+..HH..
      .T....+++G+++++++X
      T..HH.#.##...~~~..
      T.....#.##.HH~~~HH
      T..HHHH.##THH..THH
      ..THHHH....HH..T..
      """,
  },
  Level {
    name: "Upper Contrary",
    advice: "Two signposts, and neither is on your side.",
    par: 23,
    map: """
      T.T...HHH.T..##.T.
      HH#H..HHH.HH+##...
      HH#H####..T.+##...
      HH#.####....+s..TT
      +R++F++v++++^..T.T
      H####..+sw..+##...
      H####..+....+...HH
      ....THH+....+.....
      TT.....++++++++++X
      ...HHHH##H~~~.#...
      T..HHHH##H~~~.#..H
      .T.....##.....#..H
      """,
  },
  Level {
    name: "Nether Turning",
    advice: "The wrong way round again, with a gate, a wagon and a signpost to help or hinder.",
    par: 26,
    map: """
      .HH##..##T.HH...T.
      .HH##..##.#HH..T..
      .HH##..##.#o..HHTT
      ...++F++R++G++HH..
      ####..w.+..HH+HHT.
      ####HH..+..HH+###T
      THHTHH..+....+..HH
      T~~~HH..+s...+....
      .~~~++++<++++++++X
      HHHH####....####..
      HHHH####THHH####HH
      ...TT....HHHT...HH
      """,
  },
  Level {
    name: "Market Muddle",
    advice: "There are two ways round the square. You may need a little of both.",
    par: 30,
    map: """
      T.T.....HHH#.HH.T.
      T..HHHT.HHH#...T.T
      ...HHH...w.+w...HH
      .##..###...+###THH
      H##HH..+++++.~~~HH
      H##....+...+.~~~..
      +R++F+++...++G+++X
      H####w.+...+.o....
      H####..+++++..HHHH
      ..HH..#+......HHHH
      T.HHT.#+####H...T.
      TTHH....####H....T
      """,
  },
  Level {
    name: "The Last Straw",
    advice: "Three wagons, two gates and one last blade. Almost everything has to move.",
    par: 32,
    map: """
      .T..HHH####HH.X.HH
      HHTTHHH####HH.+.HH
      HH.TTT.+++++#.+...
      HH.....+...+#.+...
      ####...+..w+#.+##H
      ####...+...+w.+##H
      +R++F++++G+++++##T
      ~~#..w.+.o.###..HH
      ~~#....+...HHHH.HH
      ~~HHH.oG###HHHH.HH
      .THHHT.+....T.T..T
      T....THH.HH.......
      """,
  },
]
