// Turns a list that someone has typed into names that the flaps can spell.
import unicode
import ./departure { Destination, name_width }
import ./flaps { Flap }

// What couldn't be kept as it was typed. Each holds the line.
pub type Note =
  | shortened(line: Text, to: Text)
  | respelled(line: Text, to: Text)
  | left_out(line: Text)

pub data Reading { destinations: List<Destination>, notes: List<Note> }

// There's one name on each line. They keep their order, since that settles ties, and a name that's
// repeated keeps its first place.
pub fn read_list(typed: Str) -> Reading {
  var destinations = Set<Destination>(), notes = List<Note>()
  for raw_line in typed.lines() {
    line = unicode.trim(raw_line)
    if line.is_empty() { continue }

    (name, change) = read_name(line)
    if name is some(destination) { destinations.add(destination) }
    if change is some(note) { notes.push(note) }
  }

  var in_order = List<Destination>()
  for destination in destinations { in_order.push(destination) }
  Reading { destinations: in_order, notes }
}

// A name that's left out has a note, and so does one that's changed.
pub fn read_name(typed: Str) -> (Destination?, Note?) {
  plain = plain_capitals(typed)
  letters = spelled(plain)
  if letters.is_empty() { return (none, Note.left_out(typed)) }

  destination = Destination.padded(letters)
  if letters.size > name_width {
    (destination, Note.shortened(typed, destination.name()))
  } else if flaps.text(letters) != plain {
    (destination, Note.respelled(typed, destination.name()))
  } else {
    (destination, none)
  }
}

// Adds a line for each of these names that the list doesn't have yet.
pub fn extended(typed: Str, names: [Destination]) -> Text {
  claim result.starts_with(typed)

  present = Set.of(read_list(typed).destinations)
  with_lines(typed, names.filter(each => not present.has(each)).map(each => each.name()))
}

pub fn with_lines(typed: Str, lines: [Text]) -> Text {
  added = lines.map(line => "{line}\n").join("")
  if added.is_empty() or typed.is_empty() or typed.ends_with("\n") {
    typed + added
  } else {
    typed + "\n" + added
  }
}

// Upper case, with no accents, and with one space between words.
fn plain_capitals(line: Str) -> Text {
  unicode.words(line.chars.list().map(plain_capital).join("")).join(" ")
}

fn plain_capital(typed: Char) -> Text {
  var plain = ""
  for part in unicode.upper(unicode.nfkd("{typed}")).chars {
    if unicode.mark_category(part) is none { plain += stand_in(part) else "{part}" }
  }

  // An accent that stands alone, such as ´, is kept, so that it's noted as being on no flap.
  if plain.is_blank() and unicode.mark_category(typed) is none { "{typed}" } else { plain }
}

// These have no accent that can be taken off, but have a usual spelling in plain letters.
table stand_in(character: Char) -> Str? {
  'Æ'               => "AE"
  'Œ'               => "OE"
  'Ø'               => "O"
  'Ł'               => "L"
  'Đ' or 'Ð'        => "D"
  'Þ'               => "TH"
  'Ħ'               => "H"
  'ẞ'               => "SS"
  '’' or '‘' or 'ʻ' => "'"
  '–' or '—' or '‐' => "-"
  else              => none
}

// A character that's on no flap becomes a gap between words.
fn spelled(plain: Str) -> List<Flap> {
  gapped = flaps.text(plain.chars.list().map(character => flaps.of(character) else flaps.blank))
  gapped.words().list().join(" ").chars.list().filter_map(flaps.of)
}

pub fn Note.sentence(self) -> Text {
  match self {
    :shortened(line, to) => "“{line}” is cut to {to}, since a row has {name_width} letters."
    :respelled(line, to) => "“{line}” becomes {to}, since some of it isn't on the flaps."
    :left_out(line) => "“{line}” is left out, since none of it is on the flaps."
  }
}
