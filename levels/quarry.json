{
  "physics": {
    "gravity": 40,
    "speed": 180,
    "jump": 500,
    "spring": 720
  },
  "rows": [
    ".......................................",
    ".......................................",
    ".o.....................................",
    "##.....................................",
    "..........E.......o....................",
    "........####.....###...................",
    ".......................###....###......",
    "...................................##..",
    ".......................................",
    ".......................................",
    "...........o...........................",
    ".........###......##...................",
    ".S......................^^.........o...",
    "####...##......#....########.....#####=",
    "####...##......#....########.....######",
    "####...##......#....########.....######",
    "####...##......#.o..########.....######",
    "####^^^##^^^=^^#############^^^^^######"
  ],
  "route": "rrrrRRRRRRRRRRRRRRrrrrrrrrrrrrr...RRRRRRRRRRRRRRrrr......RRRRRRRRRRRRRRrrrrrrrrrrrrrr...RRRRRRRRRRRRRRrrrrrrrr.rrrrrrrrrrrrrr...RRRRRRRRRRRRRRrrrrrrrrrrrrr.rrrrRRRRRRRRRRRRRRrrrrrrrrrrrrr...rrr...rrr...rrr...rrr...rrr......................lllllll.....lll...llllLLLLLLLLLLLLLLllllllllll.llllLLLLLLLLLLLLLLlllllllllllll...LLLLLLLLLLLLLLllllllllll....lll...lll...llllLLLLLLLLLLLLLLlllllllllllll...ll"
}
