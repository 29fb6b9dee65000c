# Riffle the Departure Board

A mechanical departure board that you can touch. Each of its 90 characters is a drum of 40 hinged
flaps, which catch on a spring, fall and bounce. Disturb a row, and it coasts, picks the nearest
destination, and clatters on until it spells it.

It's a web page of HTML and SVG, written in Stet. Stet's pages are experimental, and this one has
been tried only in Chromium.

    stet run --watch    # serves it at http://127.0.0.1:8080, and needs Node 22.15 or later
    stet prove          # proves the claims
    stet test           # runs the tests, some of them in Chromium
    stet release        # writes the site to site/dist

## Using it

| To | Mouse or finger | Keyboard, with the board in focus |
|-|-|-|
| Riffle a row | Drag across it | Enter |
| Flip one flap | Tap | Space |
| Spin a drum | Swipe down, or drag down slowly to wind it | S |
| Lift a flap, and let it fall | Drag up, and let go | Hold L |
| Pick a drum | Touch it | The arrows |
| Pick a row, and not disturb it | Tap its lamp, or the space round that | The arrows |
| Put a row back | Press "Put row 1 back" | U |

Under the board, you can pick a list of destinations, or type your own list or timetable and copy a
link to it. Two more panels show the flips to the nearest destinations, and the last drum you touched
from the side.

**A link has at most 8,000 characters,** counting the whole address. If it would have more, the page
copies nothing and says that the list or the timetable is too long to share.

**A link gets the notes that its lines would if they were typed.** They're under "Shared". If it has
lines but no good one, the page opens as it would with no link, and says that nothing in the link could
be shown, until that's dismissed. An address with both names and a timetable shows the names, with a
note that the timetable is left out.

**A link that's written by hand needs `%2B` for a plus,** as in `?timetable=09:45,Paris,4,%2B10`, since
an address reads `+` as a space. **A cut which leaves good lines can't be noticed:** a link that's cut
off just before `,cancelled` shows that train as on time. A bare `&` or `#` cuts a link short too.

## Putting a row back

The button and the U key act on the row that the panel of choices is showing. It clatters round to
what it last spelled before it was disturbed: the same time, name, platform and remark, or a blank.
That counts as being given it, and it rolls even with reduced motion.

- A tap on a row's lamp picks that row, even a blank one. It turns no drum and changes no undo.
- Each row has its own undo, of one step. It has no time limit, and isn't saved over a reload.
- With names up, an undo moves up with its train, however many leave. The train gets its old name
  back, and keeps the time and platform that it has now. A train that leaves takes its undo with it,
  and one that comes in has none. The button stays on the same row number.
- Several touches count as one if the row didn't finish spelling anything between them.
- A row has nothing to put back if it hasn't been disturbed, if it has been put back and not
  disturbed since, or if it's already spelling the same thing again.
- Whenever a row can't be put back, the button is disabled and the key does nothing.
- It moves no other row, uses up no other row's undo, and changes nothing that's typed or saved.

**Two of the board's rules come before the undo:**

- Only its own choice ends a row's being disturbed. So a row that's held or coasting can't be put
  back until it has chosen. It can be from then on, without waiting for it to stop.
- A row shows only what's on the board's list or timetable, and names never leave it blank. So after
  a change of either, a row can be put back only if what it spelled is still there, remark and all.
  The undo is kept meanwhile, and works again if the old list comes back.

What this ticket left open:

- Only what a row finished spelling counts. One that's disturbed before its first words has nothing
  to put back, and one that's disturbed on its way back remembers what it had just left.
- Once a row has finished spelling the same thing again, its undo is gone, whatever it's given next.
- A timetable's rolling back or moving on leaves the undo alone. A row that's put back to something
  other than its place in the next five, even a blank, rolls back after ten seconds as a choice does.
- A row that's touched while the board is moving up can be put back to the name that its new train had
  in the row below. If that train has only just come in, there's nothing to put back.
- If trains leave while a timetable is up, their undos catch up when names come back. An undo from a
  timetable stays in its row while names move up, unless a train brings its own undo into that row.
- If the clock is put back, each train keeps its row and its undo, and gets a new time and platform.

## Your own timetable

The "Timetable" tab takes a departure on each line, such as `09:45, Paris Nord, 4, +10`. A line has
two to four parts, split by commas or tabs, and spaces around them are ignored.

| Part | What fits |
|-|-|
| Time | H:MM or HH:MM, from 0:00 to 23:59 |
| Name | As under "Your own", with the same notes |
| Platform | Nothing, or one or two of A to Z and 0 to 9. A single one goes on the right-hand drum |
| Remark | Nothing, `+1` to `+180` minutes late, or `cancelled` |

- **Lines.** Case doesn't matter, and blank lines are skipped. A line that doesn't fit, or that would
  show the same time, name and platform as an earlier departure, is left out, with a note that gives
  its number and the reason. With no good line, the board keeps what it has.
- **Order.** The timetable repeats daily, by the visitor's clock. A departure, even a cancelled one,
  leaves at its time plus its delay, and stays until that minute is over. The board shows the next
  five at their typed times, soonest first, with ties in typed order. None is listed twice, and spare
  rows are blank, with dark lamps. When one leaves, the board moves on once it's at rest.
- **Lamps.** A row shows the first that applies: CANCELLED; BOARDING, from five minutes before the
  minute it leaves; EXP and its new time; ON TIME. A screen reader is told too.
- **Touch.** A disturbed row, even a blank one, chooses a whole departure from the whole timetable,
  by the fewest flips over all 18 drums, with ties in typed order. Once the whole board has been at
  rest for ten seconds, it rolls back to the next five.
- **Lists of names** bring back the made-up times. A row that's held or coasting when the tab changes
  chooses from whatever is now on the board.
- **Links.** A timetable's link opens under "Shared", with its remarks. A button adds the departures
  that the visitor's timetable lacks. No link or other window loses what's typed in either field.
- **A link's departure that differs only in its remark** isn't added, and the visitor's line stays as
  it was typed. A note under the timetable names it and gives the link's remark. Those notes stay until
  the timetable is edited, in this window or another, or until another tab is picked or a reload.

Where the ticket left room:

- A departure that leaves moves the board on to the next five, even within a choice's ten seconds.
- A flap that a passing mouse stirs isn't at rest, so the ten seconds start again.
- With reduced motion, the board still waits ten seconds, and then changes with no rolling.
- Lamps follow the clock even while a row is held. Once its minute is over, a departure's lamp is
  tomorrow's. A made-up departure is always ON TIME.
- Blank lines count in a line's number, and empty parts count toward its four. `+05` is `+5`.
- A link looks like `?timetable=09:45,PARIS%20NORD,4;10:00,BATH`, and holds some 350 such lines.

## The rules

These are **proved**, of the code that works the board. A row is *disturbed* from when it's touched
until it chooses. It then *hunts*, turning its drums until they spell its choice.

- **Drums only go forward.** At each step, a drum stays on its character or moves on to the next. No
  touch, new list or passing minute winds one back.
- **A disturbed row chooses the name or the departure that needs the fewest total flips,** out of the
  board's whole list or timetable. They're counted over all 18 drums, from where those are at that
  moment, and a tie goes to the earlier one. A row can't stop being disturbed in any other way.
- **It chooses once it has slowed,** and never while a drum is held, is turning at 5 flaps a second or
  more, or has a tap to catch up with.
- **A hunting row makes just the flips that it counted.** Until it's touched or given another
  departure, it keeps to its choice, and a drum that has reached its letter stays there.
- **A row that's let go and left alone finds its way back to words,** or to its blank, within 12.5
  seconds at 10 to 1,000 frames a second. Add 40 ms for each tap that a drum has to catch up with, up
  to 255. That it's really quicker, with 2.2 seconds for a drum to run down and 3 to go round, is only
  tested.
- **At rest, the top and bottom halves of every character match,** and spell the row's departure or
  its blank. Nothing in the row moves until it's touched, stirred by a passing mouse, or given a
  departure.
- **A touch disturbs its own row and no other,** however far it's dragged up or down. Letting go frees
  the drum.
- **The board moves on or rolls back only when all of it is at rest.** Names never roll back.
- **With names up, only the clock changes a row's time and platform.** Touching it, putting it back and
  putting up other names don't. Its drums spell the made-up ones, even after a timetable has been up.
- **With a timetable up, a row at rest is blank or has the whole of one of its departures:** the time,
  name, platform and remark, with nothing mixed or made up.
- **A timetable's rows are given the next five to leave,** by time plus delay, with ties in typed order,
  none taken twice, and the spare rows blank. That's so when it's put up, when the board rolls back,
  and when a board at rest finds that the five have changed.
- **A departure's status** is CANCELLED just when it's cancelled, and otherwise BOARDING just when it
  leaves within five minutes. A late one is never ON TIME, and its EXP is its time plus its delay.
- **A row that's put back gets the whole of what it had last spelled before its latest touch.** Every
  touch of a drum counts. Putting it back uses up its undo, and leaves every other row's drums and undo
  as they were. That a timetable's undo outlasts a new list, a roll back or the board's moving on is
  only tested.
- **A made-up train's undo moves up with it until it leaves, and it never gets another's.** Neither the
  clock nor a new list takes it away. So too with the name that the train last spelled, which a touch
  would make its undo.
- **A tap on a lamp picks its row, and changes no drum and no undo,** even if the finger wobbles onto a
  drum. Which lamp a point belongs to is only tested.
- **Putting a row back is refused** just when there's nothing to put back, or by one of the two rules
  under "Putting a row back". Then nothing changes.

Three things about the page are proved too:

- **The board is no taller than the window,** if that's 480 pixels or more across, and up to 2.5 times
  as wide as it's tall. This leaves out its frame and the heading above it, so you may have to scroll
  to see all of it.
- **Adding a link's names or departures keeps all that you'd typed,** at the start of the text. That
  they're added, and that the text is saved, is only tested.
- **Each of a link's departures that you don't have, remark and all, is picked out** to be added or to
  get a note. Which of the two it gets, and that the page then shows it, is only tested.

**Where the proofs stop:**

- They don't cover what's drawn. They know which flap each half is on, but what it looks like, and
  where it and the board are drawn, is only tested.
- They don't cover how the page drives the board. It's only tested that the page finds the drum that a
  finger, a sweep or a key is on, and lets go for a pointer that has gone. So is that it keeps the same
  board, gives it the whole list or timetable that's on show, feeds it frames and the time, waits
  while it's hidden, and rolls it back after ten seconds.
- "Finds its way back" ends when the last drum reaches its letter. That the last flaps then stop
  bouncing, and so that the row is at rest, is only tested.
- They say nothing of a step that stops with an error. The flaps, drums, rows and the choice are proved
  to keep every number in range, short of a counter overflowing. Elsewhere that's checked **at run
  time**, as are a motor's pace (0.5 to 1.5 times the usual) and a frame's length (0 to 60 seconds).

These are **only tested**:

- The drawing. Page tests read each character from where its ink is, and compare that with pictures
  of all 40 that were checked by eye. In Chromium, they measure each resting half against its hinge,
  and the drums' order. No test looks at pixels, so a style that changed only a color or a fill would
  get past them.
- Which character each flap stands for, turning a name into flaps, the made-up times and platforms,
  and which name the clock or a new list gives a row.
- Reading a timetable's lines, leaving out repeats, and the notes. Which status a row's lamp shows,
  its words, that they fit a phone, and what's read out. The lamps' colors were checked by eye.
- That the button and U put back the row that the panel shows, that the button is disabled when they
  can't, and that they change nothing typed or saved. That the buttons fit, and push the board no
  lower than it was, is tested in just one font.
- That no link or other window loses what's typed, a link's notes, and the limit on its length.
- The 0.6 seconds that a row waits, how flaps fall and bounce, the gestures and keys, the two lower
  panels, typed lists, links, saving, the phone's layout, and when sound is played.

Nobody has listened to the sound, or tried the page on a real touch screen or with a screen reader.

## What the brief left open

- The flaps are, in order, a blank, A to Z, 0 to 9, and `.` `-` `'`. A name has up to 12 of them.
- A row chooses once no drum is held, all are turning at under 5 flaps a second, and 0.6 seconds have
  passed since it was touched. One that's barely disturbed usually goes round to the same name.
- Two rows may choose the same place, since the fewest flips win.
- The time and the platform are drums too. With a list of names they go back to what they were, and so
  add the same number of flips to every destination.
- A row that isn't disturbed can be *given* a destination. That happens when the page opens, when the
  list changes, when it's put back, and when the top train leaves and the rest move up. A list of
  names gets made-up times and platforms, which follow the visitor's clock.
- A lamp has all the space that the drums leave round it, which is about 215 by 42 pixels on a phone
  390 across. Its row is picked as the finger comes down. A finger that then moves more than two fifths
  of a drum's width is sweeping, and spins any drums that it crosses.
- Lifting a flap shows the letter before, but doesn't turn the drum. A mouse that passes over the
  board stirs the flaps, but doesn't disturb a row.
- Typed names are put in capitals, lose their accents, and count once if they're repeated. The page
  says when it shortens a name, drops a character or leaves a line out, and every note can be read.
- What's typed is saved at each key, and shows in every window that has the page open. It goes on
  the board at the button, when its tab is picked, or at a reload.
- A link's list has a tab of its own, and isn't saved. A button adds its names to the visitor's list.
  As when it's typed, a name that's repeated in a link counts once, with no note.
- A window under 700 pixels wide puts each row on two lines, if it's tall enough for that or is under
  480 wide. A swipe on the board never scrolls the page.
- Where the three buttons would take another line, two lose their icons and "Sound" keeps only its own.
- The board waits while its tab is hidden. If it was at rest, then within a second of being shown it's
  showing or rolling toward what's next now. **One that was moving first finishes that,** so it may
  spell a train that has gone, and moves on within two seconds of coming to rest. A timetable's choice
  still gets its ten seconds, and time spent hidden counts toward them. A page that opens in a hidden
  tab starts from blank when it's first shown.
- With reduced motion, the opening and the departures happen at once. What you start still moves.
- At speed, only the three loose flaps of a drum that stick out furthest are drawn.

## Known limits

- A browser's crash can lose about the last minute's typing.
- A touch while a row is on its way back loses the place that it was going to.
- U does nothing until a disturbed row has chosen, and an early press doesn't wait its turn.
- A train that has just left shows tomorrow's lamp while the board is held, so it can look as if it's
  still to come.
- Changing a departure's remark disables the undo to it.
- A stray tab character in a timetable's line makes an empty part, which the line's note doesn't show.
- A reload with an empty field picked puts Trains up, whatever was on the board.
- A light high-contrast theme has faint lamps.
- A very wide name can overflow the panel of choices at 320 pixels.

## The code

All of it is in site/src, with each file's tests beside it. The tests read drawings with ink.tests,
and the characters' pictures are in specimen.tests. Two shared timetables are in samples.tests, and
the page's tests of the undo are in put_back.tests.

| Part | Files |
|-|-|
| The rules, with no vars or views | `flaps`, `leaf`, `drum`, `departure`, `listing`, `choice`, `row`, `board`, `made_up_trains`, `timetable` |
| Only for proofs | `left_alone`, which claims that a row finds words, and `proofs/drum` |
| Input, also plain functions | `hand`, `typed_list`, `typed_timetable`, `links` |
| Shapes and sounds | `outline`, `lettering`, `pose`, `layout`, `clatter` |
| State | `station`, `lists`, `saved_lists`, `routes`, `sound`, `speaker` |
| Views | `app`, `board_view`, `drum_view`, `keys`, `lists_view`, `choice_view`, `cutaway` |

It uses Stet's look, icons, tabs and toasts. These parts were left:

- extra/gestures joins all the fingers into one pan or pinch, and here each works its own drum.
- widgets/shortcuts and widgets/list_keys have no held key and no grid.
- extra/data_table is for sorting and filtering, and the five nearest places are a small bar chart.
- widgets/combobox's MultiSelect and extra/sortable could hold the typed list, but lines of text are
  easier to paste, correct and put in order.
