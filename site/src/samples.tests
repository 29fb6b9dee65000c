// A link and two timetables that the tests share, and the rows that the timetables give at 09:00.

pub const three_names = "/?to=Bali,Cali,Dali"

pub const timetable_a = """
  09:45, Paris Nord, 4
  9:03, Zürich HB, 11
  08:50, Oslo, 2b, +25
  09:30, Wien, , Cancelled
  23:50, Lisboa, 7, +20
  09:15, Roma, 1
  """

pub const timetable_b = """
  10:00, Bath, 1
  10:01, Bath, 2
  10:02, Bath, 1
  """

pub const blank = " ".repeat(18)

pub const rows_of_a: List<Text> = [
  "0903ZURICH HB   11",
  "0850OSLO        2B",
  "0915ROMA         1",
  "0930WIEN          ",
  "0945PARIS NORD   4",
]

pub const rows_of_b: List<Text> = [
  "1000BATH         1",
  "1001BATH         2",
  "1002BATH         1",
  blank,
  blank,
]
