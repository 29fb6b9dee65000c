// What each character has to look like. These were checked by eye, so if the typeface is changed,
// look at the new pictures before you put them here.

data Sheet { characters: Str, pictures: Str }

const sheets = [
  Sheet {
    characters: " ABCDEF",
    pictures: """
      ...........  ....###....  #########..  ...#####...  ########...  .#########.  .#########.
      ...........  ....###....  ##########.  .#########.  ##########.  .#########.  .#########.
      ...........  ...#####...  ##......###  ###.....###  ##......###  .##........  .##........
      ...........  ...##.##...  ##......###  ##.......##  ##.......##  .##........  .##........
      ...........  ..###.###..  ##########.  ##.........  ##.......##  .########..  .########..
      ...........  ..###.###..  ##########.  ##.........  ##.......##  .########..  .########..
      ...........  ..##...##..  ##......###  ##.........  ##.......##  .##........  .##........
      ...........  .###...###.  ##.......##  ##.........  ##.......##  .##........  .##........
      ...........  .#########.  ##.......##  ##.......##  ##.......##  .##........  .##........
      ...........  ###.....###  ##......###  ###.....###  ##......###  .##........  .##........
      ...........  ##.......##  ##########.  .#########.  ##########.  .#########.  .##........
      ...........  ##.......##  ########...  ...#####...  ########...  .#########.  .##........
      """,
  },
  Sheet {
    characters: "GHIJKLM",
    pictures: """
      ...#####...  ##.......##  ..#######..  ........##.  ##......###  .##........  ##.......##
      .#########.  ##.......##  ..#######..  ........##.  ##.....###.  .##........  ###.....###
      ###.....###  ##.......##  ....###....  ........##.  ##....###..  .##........  ####...####
      ##.......##  ##.......##  ....###....  ........##.  ##...###...  .##........  #####.#####
      ##.........  ###########  ....###....  ........##.  ##..###....  .##........  ##.##.##.##
      ##.........  ###########  ....###....  ........##.  #######....  .##........  ##.#####.##
      ##...######  ##.......##  ....###....  ........##.  ####.###...  .##........  ##..###..##
      ##...######  ##.......##  ....###....  ........##.  ###...##...  .##........  ##...#...##
      ##.......##  ##.......##  ....###....  ###.....##.  ##....###..  .##........  ##...#...##
      ###.....###  ##.......##  ....###....  ###.....##.  ##.....###.  .##........  ##.......##
      .#########.  ##.......##  ..#######..  .#########.  ##......###  .#########.  ##.......##
      ...#####...  ##.......##  ..#######..  ...#####...  ##.......##  .#########.  ##.......##
      """,
  },
  Sheet {
    characters: "NOPQRST",
    pictures: """
      ###......##  ...#####...  ########...  ...#####...  ########...  ...#####...  ###########
      ###......##  .#########.  ##########.  .#########.  ##########.  .#########.  ###########
      ####.....##  ###.....###  ###.....###  ###.....###  ##......###  ###.....###  ....###....
      #####....##  ##.......##  ###......##  ##.......##  ##......###  ###.....###  ....###....
      ##.###...##  ##.......##  ###......##  ##.......##  ##......###  .###.......  ....###....
      ##..##...##  ##.......##  ###.....###  ##.......##  ##......##.  ..#####....  ....###....
      ##...##..##  ##.......##  ##########.  ##.......##  ##########.  .....#####.  ....###....
      ##...###.##  ##.......##  ########...  ##.......##  #######....  ........###  ....###....
      ##....#####  ##.......##  ###........  ##...###.##  ##....##...  ##.......##  ....###....
      ##.....####  ###.....###  ###........  ###...#####  ##.....##..  ###.....###  ....###....
      ##......###  .#########.  ###........  .##########  ##.....###.  .#########.  ....###....
      ##......###  ...#####...  ###........  ...#####.##  ##......###  ...#####...  ....###....
      """,
  },
  Sheet {
    characters: "UVWXYZ0",
    pictures: """
      ##.......##  ##.......##  #.........#  ###.....###  ##.......##  ###########  ...#####...
      ##.......##  ##.......##  ##.......##  .##.....##.  ###.....###  ##########.  .#########.
      ##.......##  ###.....###  ##...#...##  .###...###.  .###...###.  .......###.  .##.....##.
      ##.......##  .##.....##.  ##...#...##  ..###.###..  ..##...##..  ......###..  .##.....##.
      ##.......##  .###...###.  ##..###..##  ...#####...  ..###.###..  .....###...  .##.....##.
      ##.......##  ..##...##..  ##..###..##  ....###....  ...#####...  .....##....  .##.....##.
      ##.......##  ..###.###..  ###########  ....###....  ....###....  ....##.....  .##.....##.
      ##.......##  ..###.###..  ###########  ...#####...  ....###....  ...###.....  .##.....##.
      ##.......##  ...##.##...  .####.####.  ..###.###..  ....###....  ..###......  .##.....##.
      ###.....###  ...#####...  .####.####.  .###...###.  ....###....  .###.......  .##.....##.
      .#########.  ....###....  .###...###.  .##.....##.  ....###....  .##########  .#########.
      ...#####...  ....###....  .###...###.  ###.....###  ....###....  ###########  ...#####...
      """,
  },
  Sheet {
    characters: "1234567",
    pictures: """
      .....###...  ...#####...  ...#####...  .....##....  .#########.  ...#####...  .##########
      ...#####...  .#########.  .########..  ....###....  .#########.  .########..  .#########.
      ..######...  .##.....##.  .##.....##.  ....##.....  .##........  .##.....##.  .......###.
      .....###...  .##.....##.  .##....###.  ...###.....  .##........  .##.....##.  .......##..
      .....###...  ........##.  ....#####..  ...##......  .######....  .######....  ......###..
      .....###...  .......###.  ....######.  ..###..##..  .#########.  .#########.  ......##...
      .....###...  .....###...  ........##.  .###...##..  ........##.  .##.....##.  .....###...
      .....###...  ....###....  ........##.  .###...##..  ........##.  .##.....##.  .....##....
      .....###...  ...###.....  .##.....##.  ###########  .##.....##.  .##.....##.  ....###....
      .....###...  .###.......  .##.....##.  ###########  .##.....##.  .##.....##.  ....##.....
      .....###...  .#########.  .#########.  .......##..  .#########.  .#########.  ...###.....
      .....###...  .#########.  ...#####...  .......##..  ...#####...  ...#####...  ...##......
      """,
  },
  Sheet {
    characters: "89.-'",
    pictures: """
      ...#####...  ...#####...  ...........  ...........  .....##....
      .#########.  .#########.  ...........  ...........  ....###....
      .##.....##.  .##.....##.  ...........  ...........  ....###....
      .###...###.  .##.....##.  ...........  ...........  ....##.....
      ..#######..  .##.....##.  ...........  ...........  ...........
      .#########.  .##.....##.  ...........  ...........  ...........
      .##.....##.  .#########.  ...........  ..#######..  ...........
      .##.....##.  ....######.  ...........  ..#######..  ...........
      .##.....##.  .##.....##.  ...........  ...........  ...........
      .##.....##.  .##.....##.  ...........  ...........  ...........
      .#########.  ..########.  ....###....  ...........  ...........
      ...#####...  ...#####...  ....###....  ...........  ...........
      """,
  },
]

const characters_by_picture: Map<List<Text>, Text> = read_sheets()

fn read_sheets() -> Map<List<Text>, Text> {
  var found = Map<List<Text>, Text>()
  for sheet in sheets {
    for i, character in sheet.characters.chars.list() {
      picture: List<Text> = sheet.pictures.lines().map(line => "{line.words().list()[i]}")
      found[picture] = "{character}"
    }
  }

  found
}

// The character that a picture shows, or "?" if it's not a whole one.
pub fn recognize(picture: List<Text>) -> Text { characters_by_picture.get(picture) else "?" }

expect characters_by_picture.size == 40
