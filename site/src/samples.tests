// Two timetables that the tests share.

pub const timetable_a = """
  09:45, Paris Nord, 4
  9:03, Zürich HB, 11
  08:50, Oslo, 2b, +25
  09:30, Wien, , Cancelled
  23:50, Lisboa, 7, +20
  09:15, Roma, 1
  """

pub const timetable_b = """
  10:00, Bath, 1
  10:01, Bath, 2
  10:02, Bath, 1
  """
