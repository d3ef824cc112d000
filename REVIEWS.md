# Reviews

## 2027-01-09, at 5319a1a
A second look, where the review below didn't go: older saved data, accounts, mail relays and wider screens. It found two small bugs. The one in the review below is still there.

### Bug 1: a family that an earlier release saved under two spellings is still two
**A need is called safe though it rests on one home.** This takes data from before 863a8ba, which made such names one.

- Input: in a build of 4bd76f3, put Ann in `O'Brien` and Bo in `O’Brien`. A day needs 6 Foil, and each promises 6. Stop it, and start today's build on the same data.
- Right: Foil is covered, since NOTES.md says that the style of an apostrophe makes no difference to a family's name.
- Seen: it started with no warning, and Foil was **safe**, "Enough even if any one family forgets". Bo's family dialog said "Their promises will count as one with those of Ann", so a teacher who checks sees nothing to mend. Foil only became covered once that dialog was saved, with nothing changed in it.
- A day that listed `Pipe cleaners` twice, once with two spaces, still listed both too.

### Bug 2: on a tablet, the link to a teacher's account covers the link to Families
- Input: a teacher named Margaret Thompson, who is in a family, opens any screen in Chromium at 820 × 1180 (a tablet) or 844 × 390 (a phone on its side), and presses the word Families in the bar.
- Right: Families opens, and each link in the bar can be read.
- Seen: **Your account opened.** Her initials and name are drawn over the word, and the page is 907 px wide. Only the icon to its left is clear.
- The two links overlap from 772 to 1,044 px wide, and the middle of Families is covered up to 988. A teacher in no family has one link fewer, and the end of the word is still covered: up to 920 px with her name, and up to 844 for the first teacher. At 768 px and below, the bar is fine.

### For the owner to decide
NOTES.md allows each of these, and the review below has none of them. Each was seen. The worst is first.

1. **What's "Already at school" can count twice for one need, and make it safe.** A teacher posted 10 Shoeboxes, with 6 already at school, on the wrong day. They removed that need and typed the same on the right day. It was safe with 10 here, of 6 real boxes, since the removal had put the 6 in the cupboard. The dialog says "whatever else is here for it goes into the cupboard", with no number. Packing up does the same with things that are reused: two days each had the school's 5 Lamps, and wanted 2 and 8. Saving the first day's form as it opened put 3 in the cupboard, and made the second day safe.
2. **Moving a day that was filmed can't be taken back.** March 5 had used 4 Clay from the cupboard and 2 from Ann, and Bo's 3 never came. It wasn't packed up. On March 8 it was moved to March 19, as by opening the wrong day. The cupboard got its 4 back, the need had all 6 here, and Bo left Not brought and was emailed. Moving it back was refused: "That date has already passed." The dialog speaks only of promises and emails.
3. **Correcting a tick after a move counts on a parent who was never told.** Ann's 6 were ticked off by mistake. At 5 pm on March 3 the day moved from March 5 to March 4, and the tick was then taken off. The board counted on her 6, and she got no email of the move and no reminder. It's like number 4 below, but NOTES.md doesn't list this way into it.
4. **A promise made after 4 pm on the day before gets no reminder.** Ann promised at 4:05 pm on Thursday. My promises told her "We email you this list on the afternoon before filming", and nothing came.

### What else was tried, and held
- **Accounts:** joining with an address that has been invited; ADMIN_EMAIL set to a parent's, an invited or a new address; two teachers demoting each other at once, 30 times; a teacher demoted with the list of promises open; and README.md's own command, through an invitation and its printed link.
- **Mail, with the built server:** addresses with an accent, an apostrophe or a plus; a title with line breaks and a `Bcc:` line; a relay that defers each first try, whose emails went 5 minutes later; and a relay that hangs on one parent, whose email went after a kill and held up nobody else's.
- **Saved data:** a second server on the same folder waits, and a link to the folder works. A log that was cut short lost nothing, was refused, or in one case lost an account with a warning in the server's log.
- **In Chromium:** long names and a web address in a note, at 360, 800 and 1,200 px; a packing form of 22 needs; and posting a day in six time zones and languages.
- **In scenes:** a row that moves or goes while its dialog is open; two teachers editing one day or need; a need renamed while a parent types; a reload with a dialog half filled in; quantities such as `1e2`, `2.5` and `007`; packing up no needs, and 13; bad addresses; and starts that the clocks skip, at midnight or in 2100.

## 2027-01-09, at c2e4cf4
One small bug, in comparing names. None was found in packing up or undoing it.

### Bug: some styles of apostrophe, quote and dash make a second name
NOTES.md says that names of families, needs and things are the same whatever "the style of their apostrophes, quotes and dashes". For these styles they aren't.

- **A need is called safe though it rests on one home.** A day needs 6 Foil, and Ann and Bo promise 6 each. The teacher puts Ann in `Ka'ai` and Bo in `Kaʻai` (U+02BB, the Hawaiian ʻokina, which looks like `‘`).
  - Right: they're one family, as `O'Brien` and `O’Brien` are, so Foil is covered.
  - Seen: the dialog said "Nobody else is in this family", and Foil was **safe**, "Enough even if any one family forgets".
  - These pairs split a family too: `Ka‘ai` and `Kaʻai`; `'t Hart` and `‚t Hart` (U+201A); `O'Brien` and `O′Brien` (U+2032) or `O＇Brien` (U+FF07); `Smith-Jones` and `Smith－Jones` (U+FF0D).
- **A need gets no share, and can be listed twice.** The cupboard has 10 of `"Fimo" clay`, and a day needs 4 of `„Fimo“ clay`, with German quotes.
  - Right: its share is 4, and adding `"Fimo" clay` to that day is refused. Both happen with `“` and `”`.
  - Seen: its share was 0, and the day took both names. It's the same for `"Blu" tack` and `«Blu» tack`, and for `Dowel 12"` and `Dowel 12″` (U+2033).

### For the owner to decide
README.md or NOTES.md allows each of these. Each was seen, and could hurt someone. The worst is first.

1. **Calling a day off tells nobody.** Ann promised 4 for Friday. The teacher removed the day on Thursday, an hour after the reminder's time. She got no email, and her list was just empty, so she'd still come with the clay. A move is emailed.
2. **A typo in packing up can't be cleanly undone once the next day has started.** March 5 was packed up with 60 Clay for 6, and March 12 took 12. The undo was refused, since the count was 48. Recounting to 60, undoing and packing up with 6 worked, but March 12 kept "12 here". Moving it then made the count 18, of 6 real blocks.
3. **A parent can see one family's failure, though with no name.** Bo promised 5 and Cy 3. After the start Bo's was marked as not coming, and what Ann is sent went from 8 promised, largest 5, to 3 and 3. Nothing can be taken back by then, so if she knows who promised 5, she knows who failed.
4. **A parent can be counted on for a date that they were never told.** Bo was marked as not coming, the day moved to March 19, and the teacher then chose "It's coming after all". The need was safe on his promise, and he got no email of the move. Only the reminder on the day before would tell him.
5. **A safe need can go short with no notice.** March 5 was safe on 12 Clay from the cupboard. Posting March 4 took them, and nobody was emailed. Parents who had seen "All here" have no reason to look again.
6. **Removing a snowed-off day after its start loses what it took.** The count of 6 stayed at 0, though nothing was used. The dialog does say so, and packing up with 6 first would keep them.
7. **Taking a promise back at 2:59 pm leaves no trace.** The 3 pm filming was short, and Not brought was empty.
8. **Changing the time from another time zone moves the whole day.** A day in UTC was changed to 3:30 pm from Tokyo. Promises were closed by 7 am at school, and it left the board at 3 pm.
9. **Undoing a packing from the release before takes out too much if the count had stopped at 999.** Packing up with 20 took it from 987 to 999. After the upgrade, the undo left 979.

### What else was tried, and held
- **In Chromium, with the built server:** a double click, a double tap and Enter twice on Tick off, where the next row takes its place; a double click on Undo; suggested names, by Enter, Tab and a click; copying a day; typing a promise while the board reorders; and five screens at 360 px.
- **With the built server:** 20 undos at once, an undo after `kill -9`, and a parent at six of the teachers' queries. With a relay that refused two parents of five, the others' emails went at once, and those two got theirs once it took them, across a kill. With 120 days of 30 needs and 6,000 promises, the slowest of seven queries took 21 ms, and the board drew in about 4 s.
- **In scenes:** an undo whose reply is lost; a tick while the packing form or a count is being typed; open screens through a start, packing up, an undo and midnight; old names of time zones; dates in the years 1, 27 and 9999; control characters and emoji in an emailed list; and inviting someone who has joined.
