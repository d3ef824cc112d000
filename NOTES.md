# Notes

## Open questions
There are none.

## Rules that must always hold
### Who may see and do what
- **A visitor** can sign in or ask to join, and sees nothing else.
- **Someone who has joined** sees nothing of the club until a teacher puts them in a family.
- **A parent** sees the board, their own promises and what became of them, and how much the rest of their family has still to bring for a coming day. They make, change and take back their own promises, until filming starts.
- **A teacher** posts filming days and their needs, ticks off what arrives, puts people in families, keeps the cupboard, packs up or undoes that, and sees every promise. A teacher who is in a family can promise too.

### The rules
1. A need is **safe** only if what's here, with its share of the cupboard, and what's promised would still be enough without everything that any one family has yet to bring. Otherwise it's **covered** if there's enough with every promise kept, and **short** if there isn't.
2. The board keeps asking for a need until it's safe or its filming starts. Needs that aren't safe come first, by date, and within a date the shakiest is first.
3. Nothing is counted twice, and nobody can forget what has already arrived.
4. Nobody can make, change or take back someone else's promise, not even a teacher. It only goes if a teacher removes the need that it's for.
5. Only a teacher sees which family failed to bring something, though a family may learn of its own failure.
6. Only a teacher posts days and needs, says what has arrived, or decides who is in which family.
7. Once filming has started, nobody can make, change or take back a promise for that day. Nor can they change one that a teacher has marked as not coming, and what has arrived can't be taken back.
8. A promise stays a promise of the same thing: a need can't be renamed while anyone has promised it.
9. Every parent whom the board is counting on is emailed when their day moves. No email shows another parent's promise.
10. Nothing from the cupboard counts for two days at once: a thing's shares never add up to more than its count, and nothing is put back twice.
11. Only a teacher sees the Cupboard page, changes a count, packs up or undoes packing up.
12. Undoing packing up changes no promise and no tick, and sends no email.
13. What's already at school only enters the cupboard by a number that a teacher types.
14. Until filming starts, every parent who is counted on is told if their day has moved.

## Other rules that a user would notice
### Days
- Filming starts at 3 pm unless the teacher chooses another time, and the day is over at midnight, or as soon as it's packed up. The start and the midnight are in the time zone of the device that last set its date or time, and everyone is shown the time as it was typed. Changing only the time leaves the reminder where it was.
- A time that the clocks show twice is the first of them, and one that they skip is when they jump. A day that was saved without a start closes nine hours before its midnight, which is 3 pm unless the clocks change that evening.
- A day can't be given a date that has passed. It can be given a time that has passed today, which closes its promises at once, and a later time opens them again.
- A day that's over can be renamed, but can't be given just a new time if its date has passed.
- Promising, the message for parents and the cupboard go by the start. Which promises are counted, what's on the board and Not brought go by the day's end.
- Filming days may share a date. The board shows them as one, with one answer, but each keeps its own start, list, page for teachers and emails.
- Moving a day takes its promises along. A day that's over can be moved to a later date unless it's packed up, and whatever wasn't ticked off then leaves Not brought and is counted on again.
- A day that starts from another's list copies its needs and notes, and not its time, its promises, what the school had or what it took from the cupboard.
- Dates are shown without their year.

### The board
- Within a date, short comes before covered, and then the need with the smallest share left if one family forgot. Safe needs come last, by date and then by that share. Needs that still tie are in the order of posting, by day and then by need.
- The message for parents asks for a covered need's spares from a family that hasn't promised any yet, since more from one that has may do nothing.
- The board has totals and the size of the largest promise, with no names. A parent who has been told in person who promised what can watch those change.
- A parent sees what the rest of their family has yet to bring. So they see it drop when a relative's promise is marked as not coming, and see that it's still to come after filming has started, or once a past day is moved.

### The bar
- Every link can be read and pressed at any width from 360 px. A name that doesn't fit is cut short, and a phone shows just its initials.

### The cupboard
- Teachers add, recount and remove things. Each has a name, which is listed once, and a count from 0 to 999. Putting more back stops at 999.
- The Cupboard page is alphabetical, and shows each count, the days that it's set aside for, and how many are free. Below that it links to the days that have started and aren't packed up, latest first, with what they took.
- The forms for a need suggest the cupboard's names. "Already at school" is for things outside the cupboard.
- Each thing is set aside for the needs of that name whose filming hasn't started, soonest start first, and then in the order that the days were posted.
- A need's share is what it lacks, as far as the count goes: what's wanted, less "Already at school" and what's been ticked off. Promises don't lower it. Shares follow every change at once, so a sooner day can take from a later one.
- A share counts as here everywhere, and posters and the teacher's list say so, as in "10 here (4 from the cupboard)". Sharing changes no promise and sends no email.
- When filming starts, or a day is given a start that has passed, its shares leave the cupboard as they stood, and the counts drop. They stay with their needs whatever is recounted, edited or ticked off later, and a need that took any can't be renamed. Days that had started before there was a cupboard took nothing.
- A day that's moved to a start that has passed takes the shares that it had just before, and nothing from a day that it has jumped ahead of. A day that's posted with such a start takes nothing, and nor does a need that's added once filming has started.
- If a day that has started is moved to a start that's still to come, what it took goes back in and is shared afresh. A thing that had been removed is listed again, under the need's name.
- Removing a need or a day before its start frees its share, and puts what was ticked off for it into the cupboard. From the start on, it puts nothing back, even if the day is moved later. The dialog says which.

### Packing up
- From its start on, a teacher can pack up a day that isn't packed up. The form asks how many of each need are left, from 0 to 999, and offers what's here, less the larger of what was wanted and "Already at school", within those limits.
- The form says how many promises aren't fully ticked off. That includes those that are marked as not coming, or are from someone in no family.
- Saving adds the leftovers to the cupboard, making an entry for any new name with more than 0, and ends the day at once.
- A packed-up day shows the numbers that were entered, even if a count stopped at 999, under the names that the needs had then. It can't be moved. It can still be renamed, copied and ticked off, and none of that touches the cupboard.
- "Undo packing up" asks first, and says what will come out of the cupboard. That's what the packing added, which is less than was entered if a count stopped at 999. A thing that's left at 0 stays listed, and later days' shares follow at once.
- The day is then one that has started and isn't packed up. It keeps what it took, its promises stay closed, and it can be moved or packed up afresh. Until its midnight it's back on the board, and its promises count again. After that it stays over.
- An undo is for the packing that the teacher was asked about. It's refused if that has been undone since, even if the day was packed up again with the same numbers. A refused undo says why, and changes nothing.
- An undo is also refused if the cupboard now has fewer of something than the packing added, whether a later day took them, or the thing was recounted or removed. The refusal names the thing, and the undo works once its count is high enough again.
- For a day that was packed up before there was an undo, the numbers that were entered come out, even if a count had stopped at 999. Its midnight is counted on from its start, so it's out by as much as the clocks change in between.

### Promises
- Taking a promise back before filming starts is no failure, and nothing is kept of it.
- A teacher can still tick things off after the day. Until then, whatever wasn't ticked off counts as not brought.
- A promise stays marked as not coming, however its count is corrected, until a teacher says that it's coming after all or ticks off all of it.
- Quantities are whole numbers up to 999. A parent may promise more than is wanted, and more may arrive than was promised.

### Names and families
- A teacher says what a family is. Two parents in one home forget together, so their promises count as one. If a teacher gives them two family names, a need can look safer than it is.
- A day can't list the same name twice. Names of needs, of things in the cupboard and of families are the same whatever their capitals, the size of their gaps, any invisible characters, or the style of their apostrophes, quotes and dashes. Accents count, so Müller and Muller are two families. Every single quotation mark, the ʻokina and the prime match `'`, every double quotation mark and the double prime match `"`, and every dash matches `-`, in their full-width forms too. Of the corner brackets, 「」 are single and 『』 double.
- Names that an earlier release saved as two become one as the server first starts. A family takes one of its spellings, and so does a thing, whose counts are added up to 999. A day that had started keeps the shares that it had. A day that lists both spellings keeps both needs and their promises, and a day that starts from its list copies both.
- Promises follow a parent who is moved to another family, and so do their past failures.
- For someone who is in no family, only what has arrived is counted, and their posters and My promises say so. They get no email, and are still listed under Not brought once the day is over.
- Disabling someone takes them out of their family, and enabling them doesn't put them back.
- Inviting someone again replaces their name and role, and keeps their family unless another is given.

### Email
- When a day's date or time changes, each parent with something left to bring is emailed at once, with the old and new date and time and their own list. Nobody is emailed when a day is renamed.
- A parent who wasn't counted on when their day moved gets that email as soon as a teacher's change counts on them again, unless filming has started. They get one, however many moves they missed, with the old date and time from before the first. If the day is back there, they get none. The same goes if they stopped being counted on while the email was waiting for the relay.
- That goes by parent, so one who was emailed about another of their promises gets no second email. Nor does one who has since promised more for that day, since their form showed its date. One who is counted on again after the start is told at the next move, wherever it's to.
- Earlier releases didn't save who had missed a move, so nobody is told late of one that was made then.
- If the mail relay is down, news of a move is tried until the day is over, and gives the date and the list as they are when it goes. It's dropped if the day has been moved back by then, since that move has its own.
- Removing a day before its start emails each parent with something left to bring that filming is called off, with its title, date and time and their own list as it was then. The dialog names them. If the relay is down, it's tried until that day's midnight, and dropped if the parent has left their family. Removing a day from its start on, or removing one need, emails nobody.
- The reminder goes at 4 pm on the day before (an hour either way if the clocks change), to each parent who has something left to bring. There's none if the date was set later than that.
