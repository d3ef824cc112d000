# Notes

## Open questions
The brief leaves these open. Each has the answer that the app gives today.

- **Who says what a family is?** A teacher does. Two parents in one home forget together, so their promises count as one. If a teacher gives them two family names, a need can look safer than it is.
- **May a parent see that they themselves didn't bring something?** Yes, but nobody else's failure, even in their own family.
- **Is a failure hidden well enough from the rest of its family?** The advice needs what they have yet to bring, so a parent sees that figure, and sees it drop with nothing arriving when a teacher marks a relative's promise as not coming. That looks just as if the relative had taken it back, and they can't tell which happened without asking. They can also see that it's still to come on the evening of the day itself, or if a past day is moved to a later date. Hiding all of that would mean giving no advice.
- **Is a need that's short next month shakier than one that's covered for tomorrow?** Yes. Short needs come first, then covered, then safe. Within each, the sooner day comes first, and then the need with the smallest share left if one family forgot. Needs that still tie are in the order of posting, by day and then by need.
- **Has a parent failed if they take a promise back?** No, even on the day itself, since the board is better off knowing. Nothing is kept of it, so the teacher doesn't see it. But the day lasts until midnight, so a parent who forgot can take the promise back after filming, and never be listed, unless a teacher has marked it first. The alternative is to close promises when filming starts, which needs a time for each day.
- **Is someone who has left to blame for what they'd promised?** They're listed under Not brought once the day is over, though the board had stopped counting on them, and they had no reminder and no way to take it back. Leaving them out would also hide someone who failed and left afterwards, unless the app saved when they left.
- **Whose failure is it once a parent has changed family?** The new family's, even for past days, which is right when a teacher is correcting a slip. The alternative is to save the family with each promise when its day ends.
- **Does a promise for Friday hold for another date?** Yes, and parents aren't emailed about the move. So a need stays safe on promises that nobody has confirmed. If the new date is too close for a reminder, those parents hear nothing, and are then listed under Not brought. Moving a day that's over takes whatever wasn't ticked off from that list, and counts on it again. The alternatives are to email them, or to have them promise again.
- **Should the message for parents say who can help?** It doesn't. "4 spare" makes a need safe if it comes from a family that hasn't promised any, and may do nothing if it comes from one that has. The board tells each parent what their own promise would do.
- **Can the figures give a family away?** The board has totals and the size of the largest promise, with no names. A parent who has been told in person who promised what can watch those change.

## Rules that must always hold
### Who may see and do what
- **A visitor** can sign in or ask to join, and sees nothing else.
- **Someone who has joined** sees nothing of the club until a teacher puts them in a family.
- **A parent** sees the board, their own promises and what became of them, and how much the rest of their family has still to bring for a coming day. They make, change and take back their own promises.
- **A teacher** posts filming days and their needs, ticks off what arrives, puts people in families, and sees every promise. A teacher who is in a family can promise too.

### The rules
1. A need is **safe** only if what has arrived and what's promised would still be enough without everything that any one family has yet to bring. Otherwise it's **covered** if there's enough with every promise kept, and **short** if there isn't.
2. The board keeps asking for a need until it's safe, and shows the shakiest first.
3. Nothing is counted twice, and nobody can forget what has already arrived.
4. Nobody can make, change or take back someone else's promise, not even a teacher. It only goes if a teacher removes the need that it's for.
5. Only a teacher sees which family failed to bring something.
6. Only a teacher posts days and needs, says what has arrived, or decides who is in which family.
7. Once a filming day is over, its promises can't be changed. Nor can one that a teacher has marked as not coming, and what has arrived can't be taken back.
8. A promise stays a promise of the same thing: a need can't be renamed while anyone has promised it.

## Other rules that a user would notice
- A day is over at midnight, in the time zone of the device that last set its date. It can't be given a date that has passed.
- Filming days may share a date. The board shows them as one, with one answer, but each keeps its own list, its own page for teachers and its own reminder.
- Moving a day takes its promises along, and a day that's over can be moved to a later date. Parents aren't emailed when a day is moved, or when a day or a need is removed.
- A teacher can still tick things off after the day. Until then, whatever wasn't ticked off counts as not brought.
- A promise stays marked as not coming, however its count is corrected, until a teacher says that it's coming after all or ticks off all of it.
- Quantities are whole numbers up to 999. A parent may promise more than is wanted, and more may arrive than was promised.
- A day can't list the same name twice. Names of needs and of families are the same whatever their capitals, the size of their gaps, any invisible characters, or the style of their apostrophes, quotes and dashes. Accents count, so Müller and Muller are two families.
- Promises follow a parent who is moved to another family. For someone who is in none, only what has arrived is counted.
- Disabling someone takes them out of their family, and enabling them doesn't put them back.
- Inviting someone again replaces their name and role, and keeps their family unless another is given.
- Dates are shown without their year.
- A day that starts from another's list copies its needs and notes, and not its promises or what the school had.
- The reminder goes at 4 pm on the day before (an hour either way if the clocks change), to each parent who has something left to bring. There's none if the date was set later than that.
