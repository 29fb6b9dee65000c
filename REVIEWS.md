# Reviews

## 2027-01-09, at 1528aee

One bug was found. Everything below was seen in the built site in Chromium, with a mouse, keys and an
emulated touch screen. "The three names" is the link ending `?to=Bali,Cali,Dali`.

### Bug: without a keyboard, only the row that was touched last can be put back

- **Input.** On a phone (390 by 844), open the page at 09:00 with Trains up, and press "Riffle them
  all". Row 2 goes from VENEZIA to PRAHA. Press "Put row 1 back", which works. Now tap row 2, since
  touching a drum is README.md's one way to pick it by mouse or finger, and press "Put row 2 back".
- **Right answer.** A visitor can get row 2 back to 09:06 VENEZIA 6. The ticket says that "Riffle them
  all" disturbs each row "and each can be put back", and means the button for phones too. README.md
  says that each row has its own undo, and gives a way to use it by mouse or finger.
- **What it did.** The tap that picked row 2 replaced its undo. The row went round to PRAHA, the button
  was disabled, and VENEZIA was gone. So four of the five rows can't be put back. Lifting a flap
  without turning it does the same, and tapping the row's lamp or the panel picks no row.
- **Also with two rows, and with a mouse.** In the ticket's case 3, go to row 1 by clicking its second
  name drum, and not by the arrows. It stays on CALI, the button is disabled, and U doesn't bring BALI
  back. The ticket's cases all change rows by the arrows, which work.

### For the owner to decide

README.md names the first four. The last is in none of the documents.

1. **With names up, the clock ends every undo,** although the ticket says "no time limit". With the
   three names, tap row 2's first name drum at 09:00:53, for DALI. By 09:01:04 the rows have moved up,
   and CALI can't be had back. After a tap at 09:00:59, the button worked for under two seconds. A train
   leaves about every five minutes. Should an undo move up with its train?
2. **Adding a link's departures drops a cancellation, with no note.** Save `10:00, Bath, 1`, and open
   `?timetable=10:00,BATH,1,cancelled`, which shows CANCELLED. Press "Add to your timetable", and the
   same train shows ON TIME. Should the page say that the link's remark differs?
3. **A train that has just left shows ON TIME,** since its lamp is tomorrow's. With `09:00, Bath, 1` up,
   hold any flap past 09:01, and the top row goes from BOARDING to ON TIME. A row that's put back to a
   train that has left shows the same. Someone could take it that the train is still to come.
4. **Changing a remark disables the undo to that departure.** Put up Bath, platform 1, at 10:00, 10:01
   and 10:02. Tap row 1's last time drum for 10:01, and again for 10:02. Give the 10:01 line `+1`, and
   put the timetable up. Row 1 can't be put back, though that train is still listed.
5. **A link's bad lines are left out with no note,** as typed ones never are. The handwritten
   `?timetable=09:45,Paris,4,+10;10:00,Bath` shows only BATH, since an address reads `+` as a space. A
   link that's cut off in `cancelled` loses that departure too. Links that the page copied all opened
   whole.

### What else was tried, with nothing wrong

- **The proved rules, on the page.** Four random sessions of taps, drags, sweeps, keys and undos were
  read from the drawn flaps, and compared with a separate model. In some 25,000 flips, 276 choices
  (10 of them ties) and 14 undos, no drum skipped or went back, every choice was the nearest, halves
  matched at rest, and no undo changed another row.
- **Text.** Accents, ligatures, emoji, control characters, markup, odd spaces, and times, platforms and
  delays at and past their limits. Both kinds of link were copied and opened, from a subfolder.
- **Saving.** A reload, a second window, a frozen window, going Back to the page after another window
  had typed, the field's own undo, and storage that's blocked, for which the page gives a warning.
- **The clock.** Kathmandu's time just before midnight, and both of New York's clock changes, with
  reduced motion.
- **Size.** With 20,000 names or departures, a paste took under a second, a key under 0.2 seconds, and
  riffling ran at 55 frames a second or more.
- **Screens** from 320 by 454 to 1,920 by 700. At 844 by 290 the board is taller than the window, which
  README.md allows, and the page can still be scrolled by its margin.

Not tried: a real phone, another browser, a screen reader, and listening to the sound.
