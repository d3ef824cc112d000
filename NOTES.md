# Notes

## Rules that must always hold
The code cites these by number, and src/rules.stet says where each is checked.

1. A need is **safe** only if what's here, with its share of the cupboard, and what's promised would still be enough without everything that any one family has yet to bring. Otherwise it's **covered** if there's enough with every promise kept, and **short** if there isn't.
2. The board keeps asking for a need until it's safe or its filming starts. Needs that aren't safe come first, by date, and within a date the shakiest is first.
3. Nothing is counted twice, and nobody can forget what has already arrived.
4. Only those who are in a family, which may include a teacher, can make, change and take back their own promises. Nobody can do that to someone else's, not even a teacher. It only goes if a teacher removes the need that it's for.
5. Only a teacher sees every promise, the Cupboard page, and which family failed to bring something, though a family may learn of its own failure. A parent sees the board, their own promises and what became of them, and how much the rest of their family has still to bring for a coming day. A visitor can only sign in or ask to join, and sees nothing of the club until a teacher puts them in a family.
6. Only a teacher posts days and needs, says what has arrived, decides who is in which family, changes a count in the cupboard, packs up or undoes that.
7. Once filming has started, nobody can make, change or take back a promise for that day. Nor can they change one that a teacher has marked as not coming, and what has arrived can't be taken back.
8. A promise stays a promise of the same thing: a need can't be renamed while anyone has promised it.
9. Every parent whom the board is counting on is emailed when their day moves. Until filming starts, so is one who missed a move and is counted on again. No email shows another parent's promise.
10. Nothing from the cupboard counts for two days at once: a thing's shares never add up to more than its count, and nothing is put back twice.
11. Undoing packing up changes no promise and no tick, and sends no email.
12. What's already at school only enters the cupboard by a number that a teacher types.

## Other rules that a user would notice
### Days
- Filming starts at 3 pm unless the teacher chooses another time. The day is over at midnight, or as soon as it's packed up. It then leaves the board, and whatever wasn't ticked off goes under Not brought.
- The start and the midnight are in the time zone of the device that last set the day's date or time, and everyone is shown the time as it was typed. A time that the clocks show twice is the first of them, and one that they skip is when they jump.
- A day can't be given a date that has passed, or a new time on such a date, but it can always be renamed. It can be given a time that has passed today, which closes its promises at once, and a later time opens them again.
- Filming days may share a date. The board shows them as one, with one answer, but each keeps its own start, list, page for teachers and emails.
- Moving a day takes its promises along. A day that's over can be moved to a later date unless it's packed up, and whatever wasn't ticked off then leaves Not brought and is counted on again.
- A day that starts from another's list copies its needs and notes, and not its time, its promises, what the school had or what it took from the cupboard.

### The board and the bar
- Within a date, short comes before covered, and then the need that would have the smallest fraction of what's wanted if one family forgot. Safe needs come last, by date and then by that fraction. Needs that still tie are in the order of posting, by day and then by need.
- The message for parents is offered until filming starts. It asks for a covered need's spares from a family that hasn't promised any yet, since more from one that has may do nothing.
- Dates are shown without their year.
- Every link in the bar can be read and pressed at any width from 360 px. A name that doesn't fit is cut short, and a phone shows just its initials.

### Promises
- Quantities are whole numbers up to 999. A parent may promise more than is wanted, and more may arrive than was promised.
- Taking a promise back before filming starts is no failure, and nothing is kept of it.
- A promise stays marked as not coming, however its count is corrected, until a teacher says that it's coming after all or ticks off all of it.
- A teacher can still tick things off after the day, which takes them off Not brought.

### Names and families
- Two names of families, needs or things are the same whatever their capitals, the size of their gaps, any invisible characters, or the style of their apostrophes, quotes and dashes. Every single quotation mark, the ʻokina and the prime match `'`, every double quotation mark and the double prime match `"`, and every dash matches `-`, in their full-width forms too. Of the corner brackets, 「」 are single and 『』 double.
- A day can't list the same name twice, and nor can the cupboard.
- Promises follow a parent who is moved to another family, and so do their past failures.
- For someone who is in no family, only what has arrived is counted, and their posters and My promises say so. They get no email about a day, and are still listed under Not brought once it's over.
- Disabling someone takes them out of their family, and enabling them doesn't put them back.
- Inviting someone again replaces their name and role, and keeps their family unless another is given.

### The cupboard
- Teachers add, recount and remove things. A count is from 0 to 999, and whatever is put in stops at 999.
- The Cupboard page is alphabetical, and shows each count, the days that it's set aside for, and how many are free. Below that it links to the days that have started and aren't packed up, latest first, with what they took. The forms for a need suggest its names.
- A need's *share* is what it lacks, as far as the count goes: what's wanted, less "Already at school" and what's been ticked off. Promises don't lower it. It counts as here everywhere, as in "10 here (4 from the cupboard)".
- Each thing is shared among the needs of that name whose filming hasn't started, soonest start first, and then in the order that the days were posted. Shares follow every change at once, so a sooner day can take from a later one.
- When filming starts, the day *takes* its shares as they stood, and the counts drop. They stay with their needs whatever is recounted, edited or ticked off later, and a need that took any can't be renamed.
- A day that's moved to a start that has passed takes the shares that it had just before, and nothing from a day that it has jumped ahead of. A day that's posted with such a start takes nothing, and nor does a need that's added once filming has started.
- If a day that has started is moved to a start that's still to come, what it took goes back in and is shared afresh. A thing that had been removed is listed again, under the need's name.
- Removing a need or a day before its start frees its share, and puts what was ticked off for it into the cupboard. From the start on, it puts nothing back, even if the day is moved later. The dialog says which.

### Packing up
- From its start on, a teacher can pack up a day that isn't packed up. The form asks how many of each need are left, from 0 to 999, and offers what's here, less the larger of what was wanted and "Already at school", within those limits. Saving adds them to the cupboard, making an entry for any new name with more than 0.
- The form says how many promises aren't fully ticked off. That includes those that are marked as not coming, or are from someone in no family.
- A packed-up day shows the numbers that were entered, even if a count stopped at 999, under the names that the needs had then. It can't be moved. It can be renamed, copied and ticked off, and none of that touches the cupboard.
- "Undo packing up" asks first, and says what will come out of the cupboard. That's what the packing added, which is less than was entered if a count stopped at 999. A thing that's left at 0 stays listed.
- The day is then one that has started and isn't packed up, and keeps what it took. Until its midnight it's back on the board, and its promises count again.
- An undo is refused if the packing that the teacher was asked about has been undone since, even if the day was packed up again with the same numbers. It's also refused while the cupboard has fewer of something than the packing added. A refusal says why, names any such thing, and changes nothing.

### Email
There are just three emails about a day. Each goes to the parents who have something left to bring, with their own list.
- **The reminder** goes at 4 pm on the day before (an hour either way if the clocks change). It follows the date and not the time, and there's none if the date was set later than that.
- **News of a move** goes at once when the date or the time changes, and gives the old and the new.
  - A parent who missed moves (rule 9) gets one email for them all, as soon as a teacher's change counts on them again, with the date and time from before the first. If the day is back there, they get none. One who is only counted on again after the start is told at the next move, wherever it's to.
  - A parent hasn't missed a move if they were emailed about another of their promises, or have since promised more for that day on a form that showed its date. They have if they stopped being counted on while the email was waiting.
- **A call-off** goes at once when a day is removed before its start, with its title, date and time. The dialog names whom it goes to.
- If the mail relay is down, the last two are tried until their day is over. News of a move gives the date and the list as they are when it goes, and is dropped if the day has been moved back, since that move has its own. A call-off gives the list as it was, and is dropped if the parent has left their family.

### Data from earlier releases
- A day that was saved without a start has one nine hours before its midnight, which is 3 pm unless the clocks change that evening.
- A day that had started before there was a cupboard took nothing.
- For a day that was packed up before there was an undo, the numbers that were entered come out, even if a count had stopped at 999. Its midnight is counted on from its start, so it's out by as much as the clocks change in between.
- Names that were saved as two become one as the server first starts. A family takes one of its spellings, and so does a thing, whose counts are added up to 999. A day that had started keeps the shares that it had. A day that lists both spellings keeps both needs and their promises, and a day that starts from its list copies both.
- Nobody is told late of a move that was made before the app saved who had missed one.
