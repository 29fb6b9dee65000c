# Reviews

## 2027-01-09, at 1528aee

One bug was found. Everything below was seen in the built site in Chromium, with a mouse, keys and an
emulated touch screen. "The three names" is the link ending `?to=Bali,Cali,Dali`.

### Bug: without a keyboard, only the row that was touched last can be put back

- **Input.** On a phone (390 by 844), open the page at 09:00 with Trains up, and press "Riffle them
  all". Row 2 goes from VENEZIA to PRAHA. Press "Put row 1 back", which works. Now tap row 2, since
  touching a drum is README.md's one way to pick it by mouse or finger, and press "Put row 2 back".
- **Right answer.** A visitor can get row 2 back to 09:06 VENEZIA 6. The ticket says that "Riffle them
  all" disturbs each row "and each can be put back", and means the button for phones too. README.md
  says that each row has its own undo, and gives a way to use it by mouse or finger.
- **What it did.** The tap that picked row 2 replaced its undo. The row went round to PRAHA, the button
  was disabled, and VENEZIA was gone. So four of the five rows can't be put back. Lifting a flap
  without turning it does the same, and tapping the row's lamp or the panel picks no row.
- **Also with two rows, and with a mouse.** In the ticket's case 3, go to row 1 by clicking its second
  name drum, and not by the arrows. It stays on CALI, the button is disabled, and U doesn't bring BALI
  back. The ticket's cases all change rows by the arrows, which work.

### For the owner to decide

README.md names the first four. The last is in none of the documents.

1. **With names up, the clock ends every undo,** although the ticket says "no time limit". With the
   three names, tap row 2's first name drum at 09:00:53, for DALI. By 09:01:04 the rows have moved up,
   and CALI can't be had back. After a tap at 09:00:59, the button worked for under two seconds. A train
   leaves about every five minutes. Should an undo move up with its train?
2. **Adding a link's departures drops a cancellation, with no note.** Save `10:00, Bath, 1`, and open
   `?timetable=10:00,BATH,1,cancelled`, which shows CANCELLED. Press "Add to your timetable", and the
   same train shows ON TIME. Should the page say that the link's remark differs?
3. **A train that has just left shows ON TIME,** since its lamp is tomorrow's. With `09:00, Bath, 1` up,
   hold any flap past 09:01, and the top row goes from BOARDING to ON TIME. A row that's put back to a
   train that has left shows the same. Someone could take it that the train is still to come.
4. **Changing a remark disables the undo to that departure.** Put up Bath, platform 1, at 10:00, 10:01
   and 10:02. Tap row 1's last time drum for 10:01, and again for 10:02. Give the 10:01 line `+1`, and
   put the timetable up. Row 1 can't be put back, though that train is still listed.
5. **A link's bad lines are left out with no note,** as typed ones never are. The handwritten
   `?timetable=09:45,Paris,4,+10;10:00,Bath` shows only BATH, since an address reads `+` as a space. A
   link that's cut off in `cancelled` loses that departure too. Links that the page copied all opened
   whole.

### What else was tried, with nothing wrong

- **The proved rules, on the page.** Four random sessions of taps, drags, sweeps, keys and undos were
  read from the drawn flaps, and compared with a separate model. In some 25,000 flips, 276 choices
  (10 of them ties) and 14 undos, no drum skipped or went back, every choice was the nearest, halves
  matched at rest, and no undo changed another row.
- **Text.** Accents, ligatures, emoji, control characters, markup, odd spaces, and times, platforms and
  delays at and past their limits. Both kinds of link were copied and opened, from a subfolder.
- **Saving.** A reload, a second window, a frozen window, going Back to the page after another window
  had typed, the field's own undo, and storage that's blocked, for which the page gives a warning.
- **The clock.** Kathmandu's time just before midnight, and both of New York's clock changes, with
  reduced motion.
- **Size.** With 20,000 names or departures, a paste took under a second, a key under 0.2 seconds, and
  riffling ran at 55 frames a second or more.
- **Screens** from 320 by 454 to 1,920 by 700. At 844 by 290 the board is taller than the window, which
  README.md allows, and the page can still be scrolled by its margin.

Not tried: a real phone, another browser, a screen reader, and listening to the sound.

## 2027-01-09, a second look, at b58a773

No new bug was found. The code hasn't changed since the review above, so its bug is still open. This
one tried what that one didn't, in the built site in Chromium.

### For the owner to decide

README.md names the first two.

1. **A brush while a row is on its way back loses the place for good.** With the three names, tap row
   1's first name drum for CALI, and again for DALI. Press U, and one second later tap its second name
   drum. It rests on BALI. U now gives DALI, the accident that was being undone, and CALI can't be had
   back. Should a row keep its undo until it has got there?
2. **U is ignored just after a brush,** which is when a hand goes to it. With Trains up, sweep across
   row 1's name, and press U half a second later. Nothing comes of it, and the row goes on to WIEN. The
   button was disabled for 1.6 seconds, and the undo was kept. Should an early U wait its turn?
3. **A stray tab gets a note that looks untrue.** With ⇥ for a tab, as in a spreadsheet's empty column,
   `⇥09:45⇥Paris⇥4` gives "“09:45 Paris 4” is left out, since its time isn't H:MM or HH:MM".
   `10:00⇥Bath⇥1⇥+5⇥` is quoted with four parts, and told that it needs two to four. `10:10,⇥York` is
   told that none of its name is on the flaps. Leaving them out follows the rules, but the tab can't be
   seen in the note. Should the note say that a part is empty?
4. **A browser's crash can lose what was typed in the last minute,** though README.md says that it's
   saved at each key. Twenty departures were typed over 30 seconds, and Chromium was crashed 10 seconds
   later. Three came back, with no warning. After an ordinary quit, all did. `stet doc storage` names
   this limit.
5. **A tab that was hidden first spells out old departures.** Put up seven, among them `09:01, Bath, 1`,
   `09:03, York, 2` and `10:30, Rye, 4`, and hide the window from 09:00 to 10:00. On coming back, the
   top row rolls to 09:03 YORK, and shows it ON TIME for three seconds. It's right after eight.
6. **A reload changes the board if the picked field is empty.** Pick Ferries, and then an empty "Your
   own", which says that the board keeps its list. After a reload it shows Trains.

### What else was tried, with nothing wrong

- **Undo, the clock and changes of tab together.** Six random sessions of keys and buttons, 1,560 steps
  in all, were compared with a separate model, at each frame of a sped-up clock. They had timetables
  with delays and cancellations, half had reduced motion, and half crossed midnight. The button, the
  lamps, 46 undos and 44 checks of the next five all agreed.
- **A long run.** A link of 300 departures was stepped through 25 hours, a minute at a time. Every row
  and status was right, and memory leveled off at 4 MB. A change of time zone was followed.
- **Hands.** Five fingers at once, two on one drum, turning the phone while holding a flap, both mouse
  buttons, Tab while L is held, and a processor slowed eight times. After 60 random lifts and drags,
  every flap settled, and the page stopped asking for frames.
- **Saving.** Storage that's full, for which the page warns and keeps the text. Going Back to a page
  that has to load afresh, after another window had typed in either field. Ctrl+Z after a change of
  tab, typing by an input method, and half of a surrogate pair.
- **Links.** Broken escapes, both kinds in one address, a tracker's extra parameters, folders with
  spaces and accents, an address ending in index.html, and copying on a site without HTTPS.
- **Bad text in bulk.** With 20,000 bad lines, or one of 700,000 characters, a paste or a key took under
  a second.
- **Sound, measured.** Riffling every row peaked at 0.72 of full scale, so it doesn't clip. It's silent
  before the first touch, and stays off over a reload.
- **Looks.** In a light high-contrast theme the drums are clear, but the lamps' words and the side
  view's letters are faint. Real names fit a phone 320 pixels wide. A timetable with twelve Ws in a name
  makes the panel of choices spill over its edge.

Not tried: a real phone, another browser, a screen reader, and listening to the sound.
