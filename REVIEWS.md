# Reviews

## 2027-01-09, at c2e4cf4
One small bug, in comparing names. None was found in packing up or undoing it.

### Bug: some styles of apostrophe, quote and dash make a second name
NOTES.md says that names of families, needs and things are the same whatever "the style of their apostrophes, quotes and dashes". For these styles they aren't.

- **A need is called safe though it rests on one home.** A day needs 6 Foil, and Ann and Bo promise 6 each. The teacher puts Ann in `Ka'ai` and Bo in `Kaʻai` (U+02BB, the Hawaiian ʻokina, which looks like `‘`).
  - Right: they're one family, as `O'Brien` and `O’Brien` are, so Foil is covered.
  - Seen: the dialog said "Nobody else is in this family", and Foil was **safe**, "Enough even if any one family forgets".
  - These pairs split a family too: `Ka‘ai` and `Kaʻai`; `'t Hart` and `‚t Hart` (U+201A); `O'Brien` and `O′Brien` (U+2032) or `O＇Brien` (U+FF07); `Smith-Jones` and `Smith－Jones` (U+FF0D).
- **A need gets no share, and can be listed twice.** The cupboard has 10 of `"Fimo" clay`, and a day needs 4 of `„Fimo“ clay`, with German quotes.
  - Right: its share is 4, and adding `"Fimo" clay` to that day is refused. Both happen with `“` and `”`.
  - Seen: its share was 0, and the day took both names. It's the same for `"Blu" tack` and `«Blu» tack`, and for `Dowel 12"` and `Dowel 12″` (U+2033).

### For the owner to decide
README.md or NOTES.md allows each of these. Each was seen, and could hurt someone. The worst is first.

1. **Calling a day off tells nobody.** Ann promised 4 for Friday. The teacher removed the day on Thursday, an hour after the reminder's time. She got no email, and her list was just empty, so she'd still come with the clay. A move is emailed.
2. **A typo in packing up can't be cleanly undone once the next day has started.** March 5 was packed up with 60 Clay for 6, and March 12 took 12. The undo was refused, since the count was 48. Recounting to 60, undoing and packing up with 6 worked, but March 12 kept "12 here". Moving it then made the count 18, of 6 real blocks.
3. **A parent can see one family's failure, though with no name.** Bo promised 5 and Cy 3. After the start Bo's was marked as not coming, and what Ann is sent went from 8 promised, largest 5, to 3 and 3. Nothing can be taken back by then, so if she knows who promised 5, she knows who failed.
4. **A parent can be counted on for a date that they were never told.** Bo was marked as not coming, the day moved to March 19, and the teacher then chose "It's coming after all". The need was safe on his promise, and he got no email of the move. Only the reminder on the day before would tell him.
5. **A safe need can go short with no notice.** March 5 was safe on 12 Clay from the cupboard. Posting March 4 took them, and nobody was emailed. Parents who had seen "All here" have no reason to look again.
6. **Removing a snowed-off day after its start loses what it took.** The count of 6 stayed at 0, though nothing was used. The dialog does say so, and packing up with 6 first would keep them.
7. **Taking a promise back at 2:59 pm leaves no trace.** The 3 pm filming was short, and Not brought was empty.
8. **Changing the time from another time zone moves the whole day.** A day in UTC was changed to 3:30 pm from Tokyo. Promises were closed by 7 am at school, and it left the board at 3 pm.
9. **Undoing a packing from the release before takes out too much if the count had stopped at 999.** Packing up with 20 took it from 987 to 999. After the upgrade, the undo left 979.

### What else was tried, and held
- **In Chromium, with the built server:** a double click, a double tap and Enter twice on Tick off, where the next row takes its place; a double click on Undo; suggested names, by Enter, Tab and a click; copying a day; typing a promise while the board reorders; and five screens at 360 px.
- **With the built server:** 20 undos at once, an undo after `kill -9`, and a parent at six of the teachers' queries. With a relay that refused two parents of five, the others' emails went at once, and those two got theirs once it took them, across a kill. With 120 days of 30 needs and 6,000 promises, the slowest of seven queries took 21 ms, and the board drew in about 4 s.
- **In scenes:** an undo whose reply is lost; a tick while the packing form or a count is being typed; open screens through a start, packing up, an undo and midnight; old names of time zones; dates in the years 1, 27 and 9999; control characters and emoji in an emailed list; and inviting someone who has joined.
