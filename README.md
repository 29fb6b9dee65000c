# Riffle the Departure Board

A mechanical departure board that you can touch. Each of its 90 characters is a drum of 40 hinged
flaps, which catch on a spring, fall and bounce. Disturb a row, and it coasts, picks the nearest
destination, and clatters on until it spells it.

It's a web page of HTML and SVG, written in Stet. Stet's pages are experimental, and this one has
been tried only in Chromium.

    stet run --watch    # serves it at http://127.0.0.1:8080, and needs Node 22.15 or later
    stet prove          # proves the claims
    stet test           # runs the tests, some of them in Chromium
    stet release        # writes the site to site/dist

## Using it

| To | Mouse or finger | Keyboard, with the board in focus |
|-|-|-|
| Riffle a row | Drag across it | Enter |
| Flip one flap | Tap | Space |
| Spin a drum | Swipe down, or drag down slowly to wind it | S |
| Lift a flap, and let it fall | Drag up, and let go | Hold L |
| Pick a drum | Touch it | The arrows |

Under the board, you can pick a list of destinations, or type your own and copy a link to it. Two
more panels show the flips to the nearest destinations, and the last drum you touched from the side.

## The rules

These are **proved**, of the board's model:

- **Drums only go forward.** Each step of a drum or a row leaves a drum where it was, or moves it on by
  one flap. No touch, new list or passing minute winds one back.
- **A disturbed row chooses the destination that needs the fewest total flips,** counted from where
  its drums are at that moment, and a tie goes to the earlier one in the list. A row can't stop being
  disturbed in any other way, and doesn't choose while one of its drums is held.
- **A hunting row doesn't overshoot.** Until it's touched or given another departure, it keeps to its
  choice, and a drum that has reached its letter stays there.
- **At rest, the top and bottom halves of every character match,** and they spell the row's departure.
- The timetable changes nothing unless the whole board is at rest.

These are **only tested**:

- That a row does slow down, choose and come to rest. The proofs say what happens when it does.
- That the page draws the halves that the model names. Page tests read the letters back from their
  shapes.
- Turning a time, a name and a platform into flaps, and handing each row the list that's on show.
- How flaps fall and bounce, the gestures and keys, the two lower panels, typed lists, links, saving,
  the phone's layout, and when sound is played.

Nobody has listened to the sound, or tried the page on a real touch screen or with a screen reader.

## What the brief left open

- The flaps are, in order, a blank, A to Z, 0 to 9, and `.` `-` `'`. A name has up to 12 of them.
- A row chooses once no drum is held, all are turning at under 5 flaps a second, and 0.6 seconds have
  passed since it was touched. One that's barely disturbed usually goes round to the same name.
- Two rows may choose the same place, since the rule doesn't look at the other rows.
- The time and the platform are drums too. They go back to what they were, and so add the same number
  of flips to every destination.
- A row that isn't disturbed can be *given* a destination. That happens when the page opens, when the
  list changes, and when the top train leaves and the rest move up. The timetable is made up, and
  follows the visitor's clock.
- Lifting a flap shows the letter before, but doesn't turn the drum. A mouse that passes over the
  board stirs the flaps, but doesn't disturb a row.
- Typed names are put in capitals, lose their accents, and count once if they're repeated. The page
  says when it shortens a name, drops a character or leaves a line out.
- What's typed is saved at each key. It goes on the board at the button, when its tab is picked, or
  at a reload. A link's list replaces the saved one only if it's edited.
- With reduced motion, the opening and the departures happen at once. What you start still moves.
- At speed, only the three loose flaps of a drum that stick out furthest are drawn.

## The code

All of it is in site/src, with each file's tests beside it.

| Part | Files |
|-|-|
| The rules, with no vars or views | `flaps`, `leaf`, `drum`, `departure`, `choice`, `row`, `board`, `timetable` |
| Input, also plain functions | `hand`, `typed_list` |
| Shapes and sounds | `outline`, `lettering`, `pose`, `layout`, `clatter` |
| State | `station`, `lists`, `routes`, `sound`, `speaker` |
| Views | `app`, `board_view`, `drum_view`, `keys`, `lists_view`, `choice_view`, `cutaway` |

It uses Stet's look, icons, tabs and toasts. These parts were left:

- extra/gestures joins all the fingers into one pan or pinch, and here each works its own drum.
- widgets/shortcuts and widgets/list_keys have no held key and no grid.
- extra/data_table is for sorting and filtering, and the five nearest places are a small bar chart.
- widgets/combobox's MultiSelect and extra/sortable could hold the typed list, but lines of text are
  easier to paste, correct and put in order.
