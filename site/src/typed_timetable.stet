// Turns a timetable that someone has typed into departures, and departures back into lines.
import unicode
import ./departure { Delay, Departure, Destination, MinuteOfDay, Platform, Remark, Slot }
import ./flaps
import ./typed_list

// Why a line doesn't fit.
pub table Misfit | reason: Str {
  parts          | "it needs two to four parts, split by commas or tabs"
  time           | "its time isn't H:MM or HH:MM, from 0:00 to 23:59"
  destination    | "none of its name is on the flaps"
  platform       | "its platform isn't one or two of A to Z and 0 to 9"
  remark         | "its remark isn't +1 to +180, or “cancelled”"
}

// What couldn't be kept as it was typed. Lines are numbered from 1, and blank ones count.
pub type Note =
  | renamed(number: Int, change: typed_list.Note)
  | misfit(number: Int, line: Text, misfit: Misfit)
  | repeated(number: Int, line: Text, earlier: Int)

pub data Reading { departures: List<Departure>, notes: List<Note> }

// The departures keep their order, since that settles ties.
pub fn read_timetable(typed: Str) -> Reading {
  var departures = List<Departure>(), notes = List<Note>()
  var numbers = Map<(Slot, Destination), Int>()
  for index, line in typed.lines() {
    (number, quoted) = (index + 1, unicode.trim(line))
    if quoted.is_empty() { continue }

    // A tab at either end splits off a part, as a comma would, so this reads the untrimmed line.
    (found, change) = read_line(line) catch misfit {
      notes.push(:misfit(number, quoted, misfit))
      continue
    }

    if numbers.get(on_drums(found)) is some(earlier) {
      notes.push(:repeated(number, quoted, earlier))
      continue
    }

    numbers[on_drums(found)] = number
    departures.push(found)
    if change is some(note) { notes.push(:renamed(number, note)) }
  }

  Reading { departures, notes }
}

// The drums don't show a remark, so that can't tell two departures apart.
fn on_drums(shown: Departure) -> (Slot, Destination) { (shown.slot, shown.destination) }

fn read_line(line: Str) -> (Departure, typed_list.Note?) {
  with_commas = line.replace("\t", ",")
  parts = with_commas.split(',').list().map(part => unicode.trim(part))
  if parts.size is not 2..=4 { fail Misfit.parts }

  time = read_time(parts[0]) else fail Misfit.time
  (name, change) = typed_list.read_name(parts[1])
  destination = name else fail Misfit.destination
  platform = read_platform(parts.get(2) else "") else fail Misfit.platform
  remark = read_remark(parts.get(3) else "") else fail Misfit.remark
  (Departure { slot: Slot { time, platform }, destination, remark }, change)
}

fn read_time(part: Str) -> MinuteOfDay? {
  (hours, some(minutes)) = part.cut(':') else return none
  if hours.size > 2 or minutes.size != 2 { return none }
  (hour, minute) = (try hours.parse_digits(10), try minutes.parse_digits(10))
  if hour < 24 and minute < 60 { hour * 60 + minute } else { none }
}

fn read_platform(part: Str) -> Platform? {
  match part.upper_ascii().chars.list() {
    [] => Platform {}
    [right] => Platform { right: try platform_flap(right) }
    [left, right] => Platform { left: try platform_flap(left), right: try platform_flap(right) }
    else => none
  }
}

fn platform_flap(character: Char) -> flaps.Flap? {
  if character is 'A'..='Z' | '0'..='9' { flaps.of(character) } else { none }
}

fn read_remark(part: Str) -> Remark? {
  if part.is_empty() { return Remark.on_time }
  if part.equals_no_case_ascii("cancelled") { return Remark.cancelled }
  minutes = try part.strip_prefix("+")
  Remark.late(try Delay.of(try minutes.parse_digits(10)))
}

// A line that reads back as this departure. Empty parts at its end are left off.
pub fn written(leaving: Departure, comma: Str = ", ") -> Text {
  Departure { slot, destination, remark } = leaving
  var parts: List<Text> = [slot.clock(), destination.name(), slot.platform.name()]
  match remark {
    :late(minutes) => parts.push("+{minutes}")
    :cancelled => parts.push("cancelled")
    :on_time => parts.retain(part => not part.is_empty())
  }

  parts.join(comma)
}

// Of a link's departures, those that a timetable lacks, and those that it has with another remark.
data Difference { lacking: List<Departure>, remarked: List<Departure> }

fn difference(mine: [Departure], theirs: [Departure]) -> Difference {
  // None of the link's goes unmentioned, unless the visitor has the whole of it.
  claim every each in theirs {
    mine.has(each) or result.lacking.has(each) or result.remarked.has(each)
  }

  (whole, shown) = (Set.of(mine), Set.of(mine.map(on_drums)))
  Difference {
    lacking: theirs.filter(each => not shown.has(on_drums(each))),
    remarked: theirs.filter(each => shown.has(on_drums(each)) and not whole.has(each)),
  }
}

// Adds a line for each of these departures that the timetable doesn't have yet.
pub fn extended(typed: Str, departures: [Departure]) -> Text {
  claim result.starts_with(typed)

  lacking = difference(read_timetable(typed).departures, departures).lacking
  typed_list.with_lines(typed, lacking.map(each => written(each)))
}

// A note for each of a link's departures that isn't added because only its remark differs.
pub fn remark_notes(typed: Str, departures: [Departure]) -> List<Text> {
  difference(read_timetable(typed).departures, departures).remarked.map(each => {
    "The link has {each.words()} as {in_words(each.remark)}. Your line stays as you typed it."
  })
}

fn in_words(remark: Remark) -> Text {
  match remark {
    :on_time => "on time"
    :late(minutes) => "{minutes.with_noun("minute", "minutes")} late"
    :cancelled => "cancelled"
  }
}

pub fn Note.sentence(self) -> Text {
  match self {
    :renamed(number, change) => "Line {number}: {change.sentence()}"
    :misfit(number, line, misfit) => "Line {number}: “{line}” is left out, since {misfit.reason}."
    :repeated(number, line, earlier) =>
      "Line {number}: “{line}” is left out, since line {earlier} has its time, name and platform."
  }
}
