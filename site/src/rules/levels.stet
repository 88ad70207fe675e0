// The pitchers on the shelf, from the easiest to the hardest. `puzzle.drawn` says how to read them.
import ./potter
import ./puzzle { Puzzle }

pub data Level { number: Int, name: Text, story: Text, puzzle: Puzzle }

fn level(
  number: Int,
  name: Str,
  story: Str,
  drawing: Str,
  order: Str = "",
  spares: Str = "",
) -> Level {
  Level {
    number,
    name,
    story,
    puzzle: puzzle.drawn(drawing, order, spares) else panic("a pitcher is misdrawn"),
  }
}

pub const last_number = 999_999

// The numbers after the shelf's are pitchers from the potter's wheel. Any other gives the first.
pub fn numbered(number: Int) -> Level {
  claim all.has(result) or (result.number == number and potter.plan_wins(result.puzzle))

  if number <= all.size or number > last_number { return on_shelf(number) else all[0] }
  thrown = potter.throw(number) else return all[0]
  Level {
    number,
    name: "Pitcher No. {number}",
    story: "It's fresh from the potter's wheel. The link to this page gives a friend the same one.",
    puzzle: thrown,
  }
}

pub fn on_shelf(number: Int) -> Level? { all.first_where(level => level.number == number) }

pub const all: List<Level> = [
  level(
    1,
    "The Milk Jug",
    "A plain jug, a hot day, and a little water at the very bottom.",
    """
      #....##
      ##..###
      ##~t###
      #oot~~#
      #ootl~#
      ##lll##
      """,
    order: "lot",
    spares: "bi",
  ),
  level(
    2,
    "The Oil Flask",
    "Stand a stone on end for the neck, and lay it down again in the belly.",
    """
      ##....##
      ###..###
      ###a~###
      ##aaa~##
      #j~zz~~#
      #jjjzz~#
      ##dddd##
      """,
    order: "djza",
    spares: "bi",
  ),
  level(
    3,
    "The Leaning Ewer",
    "It slumped in the kiln. Fill the far side while the way is still open.",
    """
      ####....#
      #####..##
      #####~~##
      ####~zz~#
      ##~~sszz#
      #ppssqq~#
      #pppqqq##
      ##dddd###
      """,
    order: "dpqsz",
    spares: "eb",
  ),
  level(
    4,
    "The Amphora",
    "One careless stone in the middle shuts off both of its side chambers.",
    """
      ###....###
      ####..####
      ####~p####
      ###lpp~###
      #lllppjjj#
      #~aaaz~~j#
      ###azz~###
      ###~zss###
      ####ss####
      """,
    order: "szaljp",
    spares: "eb",
  ),
  level(
    5,
    "The Gourd",
    "It has two bellies and a tight waist, and a stone can stick in the waist.",
    """
      ##...####
      ##...####
      #oo~~~###
      #ooa~~###
      ###aa####
      ##~ad~~##
      #jjjdlll#
      #zzjdlss#
      ##zzdss##
      """,
    order: "szljdoa",
    spares: "tb",
  ),
  level(
    6,
    "The Saddle Pot",
    "A hump parts its floor in two. Each side needs stones that suit it.",
    """
      ####....####
      #####..#####
      #####a~#####
      ####aaay####
      ##z~~yyyy~##
      #zz~~rrru~u#
      #z~l~rrruuu#
      #lll~##dddd#
      """,
    order: "dlurzya",
    spares: "eb",
  ),
  level(
    7,
    "The Goose Neck",
    "Its neck bends twice, and a stone may have to turn at each bend.",
    """
      #####...##
      #####...##
      ###~~~qq##
      ##~~~qqq##
      ##j~~#####
      ##jpp#####
      #jjppp~###
      #lll~ssa##
      #loossaaa#
      ##oodddd##
      """,
    order: "doasljpq",
    spares: "eb",
  ),
  level(
    8,
    "The Ring Flask",
    "There are two ways round the hole, and the left one is narrow.",
    """
      #####...###
      #####...###
      ###~~~gg~##
      ##~~k~gggg#
      #~~~kkkkrr#
      #s~###pprr#
      #ss###pprr#
      #~sqqjpaaa#
      ##qqqjjja##
      """,
    order: "qjaprskg",
    spares: "tb",
  ),
  level(
    9,
    "The Staircase",
    "Every step of its neck is a ledge for a stone to catch on.",
    """
      #...#######
      #...#######
      #nn~~~#####
      ##nnn~~####
      ###kkkk~###
      #####~kp~##
      ##~rrrppoo#
      #~srrrppoo#
      ##ssqqq####
      ###sqq#####
      """,
    order: "qsorpkn",
    spares: "eb",
  ),
  level(
    10,
    "The Beehive",
    "It has chambers to the left and the right, one above the other.",
    """
      #####...###
      #####...###
      ####~rrr###
      ##ssarrr~##
      #ss~aaq~~~#
      ####awqq###
      ###~wwqqoo#
      ##~wwjjjoo#
      ###ddddj###
      """,
    order: "dojwqsar",
    spares: "tb",
  ),
  level(
    11,
    "The Slipper",
    "The toe is a long way from the heel, and its ceiling is low.",
    """
      #...#######
      #...#######
      #~~~#######
      #~ww~######
      #ooww######
      #oolw~~#rr#
      #lll~mm~rr#
      ##zzmmmmrr#
      ###zzdddd##
      """,
    order: "zdrmlow",
    spares: "eb",
  ),
  level(
    12,
    "The Potter's Folly",
    "Nobody ordered this one. It has a cellar, a pillar and a porch.",
    """
      ##...#######
      ##...#######
      ##~~ph######
      ###pphhh####
      ##~pphffww##
      #~~n#ffwwa~#
      #~nn##fwaaa#
      ##njj~ll####
      #~njrrrl~###
      ##~jrrrl####
      """,
    order: "rjalwfnhp",
    spares: "eb",
  ),
]
