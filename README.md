# Riffle the Departure Board

This is a mechanical departure board that you can touch, for travelers who miss the clattering signs
in stations. Each of its 90 characters is a drum of 40 hinged flaps, which catch on a spring, fall
and bounce. When you disturb a row, it coasts, picks the nearest destination, and clatters on until
it spells it. You can give it your own names or timetable, and share them by a link.

It's a web page of HTML and SVG with no server, written in Stet. Stet's pages are experimental, and
this one has been tried only in Chromium.

## Running it

You need Stet, and Node 22.15 or later.

    stet run --watch    # serves the page at http://127.0.0.1:8080
    stet prove          # proves the claims
    stet test           # runs the tests, some of them in Chromium
    stet release        # writes the site to site/dist

### An example

1. Run `stet run --watch` in this folder.
2. Open <http://127.0.0.1:8080/?to=Bali,Cali,Dali>. The board clatters round to BALI, CALI, DALI, BALI
   and CALI, at times that follow your clock.
3. Tap the B of BALI in the top row. One flap falls, and the row settles on CALI. The middle panel
   says "It chose CALI, 0 flips away", and shows that DALI is 1 flip away and BALI is 39.
4. Press "Put row 1 back". A drum can't turn backward, so it makes all 39 flips to get to B.

The top train leaves about every five minutes. If the rows move up while you're trying this, reload.

## The rules

### Touching the board

| To | Mouse or finger | Keyboard, with the board in focus |
|-|-|-|
| Riffle a row | Drag across it | Enter |
| Flip one flap | Tap | Space |
| Spin a drum | Swipe down, or drag down slowly to wind it | S |
| Lift a flap, and let it fall | Drag up, and let go | Hold L |
| Pick a drum | Touch it | The arrows |
| Put a row back | Press "Put row 1 back" | U |

- Two panels under the board follow the drum that's picked. One shows the flips from its row to the
  nearest destinations, and the other shows the drum from the side.
- To pick a row without disturbing it, even a blank one, tap its lamp. A lamp has all the space that
  the drums leave round it, which is about 215 by 42 pixels on a phone 390 across. The row is picked as
  the finger comes down. A finger that then moves more than two fifths of a drum's width is sweeping,
  and spins any drums that it crosses.
- Lifting a flap shows the letter before, but doesn't turn the drum. A mouse that passes over the
  board stirs the flaps, but doesn't disturb a row.

### How a row chooses

The flaps are, in order, a blank, A to Z, 0 to 9, and `.` `-` `'`. A row has 18 drums: 4 for the time,
12 for the name and 2 for the platform. Drums turn only forward, through every flap.

- A row is *disturbed* from when it's touched until it chooses. It chooses once no drum is held, all
  are turning at under 5 flaps a second, and 0.6 seconds have passed since it was touched.
- It takes whatever needs the fewest flips over all 18 drums, and a tie goes to the earlier one in the
  list. It then *hunts*, turning its drums until they spell its choice. So a row that's barely
  disturbed usually goes round to the same name, and two rows may choose the same place.
- A row that's held or coasting when the list changes chooses from whatever is now on the board.
- A row that isn't disturbed can be *given* a departure. That happens when the page opens, when the
  list changes, when the row is put back, and when the board moves on or rolls back.

### Lists of names

You can pick Trains, Ferries or Daydreams, or type one name on each line under "Your own".

- Typed names are put in capitals and lose their accents. A name that's repeated counts once, with no
  note. The page has a note for each name that it shortens, drops a character from or leaves out, and
  every note can be read.
- Each name is carried by a *made-up train*, whose time and platform follow the visitor's clock. When
  the top train leaves, the rest move up once the board is at rest. If the clock is put back, each
  train keeps its row and its undo, and gets a new time and platform.
- A disturbed row goes back to its train's time and platform, so those add the same number of flips to
  every name. Its choice of name is never rolled back.

### Timetables

The "Timetable" tab takes a departure on each line, such as `09:45, Paris Nord, 4, +10`. A line has
two to four parts, split by commas or tabs. Case doesn't matter, spaces around a part are ignored, and
an empty part counts toward the four.

| Part | What fits |
|-|-|
| Time | H:MM or HH:MM, from 0:00 to 23:59 |
| Name | As under "Your own", with the same notes |
| Platform | Nothing, or one or two of A to Z and 0 to 9. A single one goes on the right-hand drum |
| Remark | Nothing, `+1` to `+180` minutes late, or `cancelled`. `+05` is `+5` |

- A line that doesn't fit, or that would show the same time, name and platform as an earlier one, is
  left out, with a note that gives its number and the reason. Blank lines are skipped, but count in
  the numbering. With no good line, the board keeps what it has.
- The timetable repeats daily, by the visitor's clock. A departure, even a cancelled one, leaves at
  its time plus its delay, and stays until that minute is over.
- The board shows the next five at their typed times, soonest first, with ties in typed order. None is
  listed twice, and spare rows are blank.
- A disturbed row, even a blank one, chooses a whole departure from the whole timetable. Once the
  whole board has been at rest for ten seconds, it *rolls back* to the next five. A flap that a passing
  mouse stirs isn't at rest, so the ten seconds start again.
- When a departure leaves, the board moves on to the next five once it's at rest, even within those
  ten seconds. Picking a list of names brings back the made-up trains.

### Lamps

- A disturbed row's lamp says HELD or COASTING, and a hunting row's counts the flips to go.
- A timetable's departure shows the first of these that applies: CANCELLED; BOARDING, from five minutes
  before the minute it leaves; EXP and its new time; ON TIME. A screen reader is told too.
- A made-up train is always ON TIME, and is read out with no status. A blank row's lamp is dark.
- Lamps follow the clock even while a row is held.

### Putting a row back

The button and the U key act on the row that's picked. It clatters round to what it last finished
spelling before it was disturbed: the same time, name, platform and remark, or a blank. That moves no
other row, uses up no other row's undo, and changes nothing that's typed or saved.

Each row has its own undo, of one step. It has no time limit, and isn't saved over a reload. Several
touches count as one if the row didn't finish spelling anything between them, so a row that's disturbed
on its way back remembers what it had just left.

The button is disabled, and the key does nothing, in these three cases:

- **There's nothing to put back.** The row hasn't been disturbed, was disturbed before its first words,
  has been put back and not disturbed since, or is already spelling the same thing again. Once it has
  finished spelling that, its undo is gone, whatever it's given next.
- **The row is held or coasting.** Only its own choice ends its being disturbed. It can be put back from
  then on, without waiting for it to stop.
- **What it spelled isn't on the board's list or timetable,** remark and all, or it was a blank and names
  are up. The undo is kept meanwhile, and works again if the old list comes back.

An undo among names belongs to its made-up train, and one from a timetable belongs to its row:

- A train's undo moves up with it, however many leave. The train gets its old name back, and keeps
  the time and platform that it has now. The button stays on the same row number.
- A train that leaves takes its undo with it, and one that comes in has none. If trains leave while a
  timetable is up, their undos catch up when names come back.
- A row that's touched while the board is moving up can be put back to the name that its new train had
  in the row below, unless that train has only just come in.
- A timetable's undo stays in its row when the board rolls back or moves on, and while names move up,
  unless a train brings its own undo into that row.
- A timetable's row that's put back to something other than its place in the next five, even a blank,
  rolls back after ten seconds as a choice does.

### Links

"Copy a link" gives an address such as `?to=OSLO,LA%20PAZ` or
`?timetable=09:45,PARIS%20NORD,4;10:00,BATH`. It opens under a tab of its own, "Shared", with any
remarks, and isn't saved.

- A link has at most 8,000 characters, counting the whole address, which is some 350 departures. If it
  would have more, the page copies nothing and says that the list or the timetable is too long to share.
- A link gets the notes that its lines would if they were typed. If it has lines but no good one, the
  page opens as it would with no link, and says that nothing in the link could be shown, until that's
  dismissed. An address with both names and a timetable shows the names, with a note that the
  timetable is left out.
- A link that's written by hand needs `%2B` for a plus, as in `?timetable=09:45,Paris,4,%2B10`, since
  an address reads `+` as a space. A bare `&` or `#` cuts a link short.
- A button adds the link's names or departures that the visitor's own list or timetable lacks.
- A departure that differs only in its remark isn't added, and the visitor's line stays as it was typed.
  A note under the timetable names it and gives the link's remark. Those notes stay until the timetable
  is edited, in this window or another, until another tab is picked, or until a reload.

### Saving

- What's typed is saved at each key, and shows in every window that has the page open. No link or
  other window loses what's typed in either field.
- It goes on the board when you press "Put on the board", when you pick its tab, or at a reload.
- With no link, the page opens on the tab that was last picked or typed in, in any window.

### Hidden tabs and reduced motion

- The board waits while its browser tab is hidden. If it was at rest, then within a second of being
  shown it's showing or rolling toward what's next now. One that was moving first finishes that, so it
  may spell a train that has gone, and moves on within two seconds of coming to rest.
- A timetable's choice still gets its ten seconds, and time spent hidden counts toward them.
- A page that opens in a hidden tab starts from blank when it's first shown.
- With reduced motion, the opening, the departures and a roll back happen with no rolling, though a
  roll back still waits its ten seconds. What you start still moves, even putting a row back.

### Screens

- A window under 700 pixels wide puts each row on two lines, if it's tall enough for that or is under
  480 wide. A swipe on the board never scrolls the page.
- Where the three buttons would take another line, two lose their icons and "Sound" keeps only its own.
- At speed, only the three loose flaps of a drum that stick out furthest are drawn.

## Known limits

- A browser's crash can lose about the last minute's typing.
- A touch while a row is on its way back loses the place that it was going to.
- U does nothing until a disturbed row has chosen, and an early press doesn't wait its turn.
- A train that has just left shows tomorrow's lamp while the board is held, or if a row is put back to it.
- Changing a departure's remark disables the undo to it.
- A stray tab character in a timetable's line makes an empty part, which the line's note doesn't show.
- A link that's cut short can't be noticed if its lines are still good. One that's cut off just before
  `,cancelled` shows that departure as on time.
- A reload with an empty field picked puts Trains up, whatever was on the board.
- A light high-contrast theme has faint lamps.
- A very wide name can overflow the panel of choices at 320 pixels.

## What is proved

These are proved of the code that works the board, for every input.

- **Drums only go forward,** one flap at a time, whatever a touch, a new list or the clock does.
- **A disturbed row chooses what needs the fewest flips** from where its drums are, out of the whole
  list or timetable, with ties to the earlier. It does so only once it has slowed and been let go, with
  no tap to catch up with, and it can't stop being disturbed in any other way.
- **A hunting row makes just the flips that it counted,** until it's touched or given another departure.
- **A row that's let go and left alone finds its way back to words,** or to its blank, within 12.5
  seconds at 10 to 1,000 frames a second. Add 40 ms for each tap that a drum has to catch up with, up
  to 255.
- **At rest, the top and bottom halves of every character match,** and spell the row's departure or
  its blank. Nothing in the row moves until it's touched, stirred or given a departure.
- **A touch disturbs its own row and no other,** however far it's dragged up or down, and letting go
  frees the drum. A tap on a lamp changes no drum and no undo, even if the finger wobbles onto a drum.
- **The board moves on or rolls back only when all of it is at rest.** Names never roll back.
- **With names up, rows have the made-up times and platforms,** and only the clock changes those.
- **With a timetable up, a row at rest is blank or has the whole of one of its departures.** The rows
  are given the next five, in order and with none twice, when it's put up, when the board rolls back,
  and when a board at rest finds that the five have changed.
- **A departure's status** is CANCELLED just when it's cancelled, and otherwise BOARDING just when it
  leaves within five minutes. A late one is never ON TIME, and its EXP is its time plus its delay.
- **A row that's put back gets the whole of what it had last spelled before its latest touch.** That
  uses up its undo, and leaves the other rows as they were. It's refused just in the three cases above,
  and then nothing changes.
- **A made-up train keeps its undo and the name that it last spelled,** whatever the clock or a new list
  does, until it leaves. It never gets another's.

Three things about the rest of the page are proved too:

- **The board is no taller than the window,** if that's 480 pixels or more across, and up to 2.5 times
  as wide as it's tall. This leaves out its frame and the heading, so you may have to scroll.
- **Adding a link's names or departures keeps all that you'd typed,** at the start of the text.
- **Each of a link's departures that you don't have, remark and all, is picked out** to be added or to
  get a note.

The proofs say nothing of a step that stops with an error. The flaps, drums, rows and the choice are
proved to keep every number in range, short of a counter overflowing. Elsewhere that's checked at run
time, as are a motor's pace (0.5 to 1.5 times the usual) and a frame's length (0 to 60 seconds).

## What is only tested

The proofs don't cover the following, which have tests instead.

- **What's drawn.** Tests read each character from where its ink is, against pictures of all 40 that
  were checked by eye, and measure the layout in Chromium, in just one font. No test looks at pixels,
  so a change of color or fill would get past them.
- **How the page drives the board.** That includes finding the drum or the lamp under a finger, the
  gestures, the keys and the buttons. It also includes keeping the same board, giving it the whole list,
  the frames and the time, waiting while hidden, and the ten seconds before a roll back.
- **How the drums move.** A drum really runs down in 2.2 seconds and goes round in 3. That, the wait of
  0.6 seconds, and that the last flaps stop bouncing once a row has its words are only tested.
- **What a row is given.** That's which character each flap stands for, the made-up times and platforms,
  and which name a row gets. So is a timetable's undo outlasting a new list, a roll back or a departure.
- **Typing, links and saving.** That includes every note, the limit on a link's length, which of a
  link's lines are added, and that nothing typed is lost.
- **What the page says.** That's a lamp's words, what's read out, the two panels, and when sound plays.

Nobody has listened to the sound, or tried the page on a real touch screen or with a screen reader.

## The code

All of it is in site/src. In its names, a *slot* is a time and a platform, and a *departure* is a slot,
a name and a remark. A *listing* is what's on the board, which is a list of names or a timetable. A
*train* is a made-up one, apart from the list called Trains, and a *timetable* is typed or from a link.

| Part | Files |
|-|-|
| The mechanism, with no vars or views | `flaps`, `leaf`, `drum`, `choice`, `row`, `board` |
| What the board shows | `departure`, `listing`, `routes` (the built-in lists), `timetable`, `made_up_trains` (their times, and how they and their undos move up) |
| Only for proofs | `left_alone`, which claims that a row finds words, and `proofs/drum` |
| Input | `hand`, `typed_list`, `typed_timetable`, `links` (writing, reading and the limit) |
| Shapes and sounds | `outline`, `lettering`, `pose`, `layout`, `clatter` |
| State | `station` (the board, its clock and the hands on it), `lists` (what this window has picked), `saved_lists` (what the browser stores), `sound`, `speaker` |
| Views | `app`, `board_view`, `drum_view`, `keys`, `lists_view`, `choice_view`, `cutaway` |

Most files have their tests beside them. The page's tests of the undo are in put_back.tests, and those
of how it fits a screen are in page_layout.tests. The tests share helpers.tests and samples.tests, and
read drawings with ink.tests and specimen.tests. Page tests count rows and drums from 1.

Some spec functions and some of the tests' slow models look like copies of the code that they check.
Keep them apart from it, or one slip would change both.

The page uses Stet's look, icons, tabs and toasts. It leaves these parts:

- extra/gestures joins all the fingers into one pan or pinch, and here each works its own drum.
- widgets/shortcuts and widgets/list_keys have no held key and no grid.
- extra/data_table is for sorting and filtering, and the five nearest places are a small bar chart.
- widgets/combobox's MultiSelect and extra/sortable could hold the typed list, but lines of text are
  easier to paste, correct and put in order.
