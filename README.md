# Enough Clay for Friday

A school animation club's wanted board. It keeps asking for supplies until filming could go ahead even if any one family forgot.

A teacher posts what each filming day needs, and ticks things off as they arrive. Parents see the soonest and shakiest needs first, are told how many would help, and can promise until filming starts. They get their list by email on the afternoon before, and whenever their day moves or is called off. One who missed a move is told once they're counted on again. Each need is **short**, **covered** if every promise is kept, or **safe**. Leftovers are packed up into a cupboard, which is shared out among the coming days, soonest first. A slip in packing up can be undone. NOTES.md has the rules.

"Already at school" is for things outside the cupboard, and they stay there. The app can't tell when a teacher counts the same things in both places, and a need can then look safer than it is.

Names match whatever their capitals, their spacing and their style of apostrophe, quote or dash. These lookalikes still make two names:
- a letter with an accent and without, as in Müller and Muller;
- letters of different alphabets, such as Latin A and Cyrillic А, and full-width letters and digits;
- `'` and `"`, or two marks and one, as in `12''` and `12"`, or `--` and `-`;
- a dash and a space, or a dash with spaces around it and without;
- marks that only look like a quote or a dash, such as ʾ and ʿ, the Hebrew geresh ׳, the saltillo ꞌ and the Japanese ー.

## Starting it
    ADMIN_EMAIL=you@example.com ADMIN_PASSWORD=a-long-password stet run --watch

Open http://127.0.0.1:8081, and sign in with those as the teacher. Post a day under **Filming days**, count what the club already has under **Cupboard**, and invite parents under **Families**. They can also create an account, and wait for you to put them in a family. With no mail settings, each email is printed instead. It needs Node 22.15 or later.

Any teacher can make another, and can demote or disable any teacher but themselves.

## What's proved
`stet prove` shows these for any saved rows and any input. They're about calls that don't panic, and they take the word of Stet's store and sign-in code.

They also take it as given which spellings are of one name, for a family, a need or a thing in the cupboard. That's only tested, against Unicode's lists of dashes and quotation marks. A misspelled family counts as another, so a need can look safer than it is, and a misspelled need gets nothing from the cupboard.

### What the server sends
- **A need is called safe just when no one family's forgetting would leave too little,** and short just when all the promises wouldn't be enough. That goes by the saved promises, arrivals and families, and the need's share of the cupboard. Nothing counts both as here and as still to come, and nothing more is expected from someone who has left, been marked as not coming or run out of time. It holds on the board, on a teacher's page for a day, and in their calendar, which leaves no day out.
- **The board has every need of a coming day once, and no other.** Needs that aren't safe come before those that are. Within each, the sooner date comes first, then short before covered, and then the smallest share left if one family forgot. A poster says that filming has started just when its day's saved start has come. Every teacher and every parent in a family gets it, and nobody else does.
- **A teacher's list for a day has each of its promises once,** under the right parent and the family that they're in now. The list of what wasn't brought has just the promises that were marked as not coming, or weren't all ticked off by the end of their day. That isn't always who was at fault (NOTES.md).
- **A parent's list has just their own promises,** and what became of each.
- **The list for an email has just what the board expects of one parent for that day,** and nothing of anyone else's. Changing a day calls for emails just when its date or start changes, removing one does just when it hasn't started, and the search for whom to email misses nobody with a promise for it. That each is then queued, and sent to the right address with that list, is only tested.

### The cupboard
A need's *share* is what the cupboard sets aside for it. A day *takes* its shares out when filming starts, though that's only saved at a teacher's next change. The sums below are proved. It's only tested that each day takes its shares as they stood at its start, or when it was moved to a start that had passed, and that the Cupboard page shows the lower counts meanwhile.
- **A need's share is what it lacks, as far as the count goes** once the needs of that name with sooner starts have had theirs. After its day has taken its shares, it's what the need took. Promises that haven't arrived make no difference to it. Every poster and teacher's list is sent that share, and counts it as here.
- **No more of a thing is set aside than the cupboard has.**
- **The step that takes shares out** gives each need just its own, and lowers each count by just what was taken.
- **Removing a need** puts what was ticked off for it into the cupboard, up to a count of 999, and nothing that was already at school. Once its day has taken its shares, it puts nothing in.
- **A day is only packed up from its start on, and if it isn't already,** and it's then over. The leftovers that are worked out for the form are what's here, less the larger of what was wanted and "Already at school", from 0 to 999. They're never more than was ticked off or came from the cupboard. That the form shows them, that a good form is accepted, and that its numbers are the ones put in, is only tested.
- **Undoing packing up takes out just what that packing added,** leaves each thing listed, and gives the day back the end that it had before. Every need keeps what it took, and no promise, tick or reminder changes. It's accepted just when the packing is as the teacher saw it, and the cupboard still has all that it added. That no email goes, what the dialog says, and that packing up afresh with the same numbers counts as another packing, is only tested. For a day that an earlier release packed up, what it added and when it would have ended are estimates, which can be wrong (NOTES.md).

### What a parent is told of other people's promises
The totals name nobody, but a parent may be able to guess from them who failed, above all if few families have promised.
- **A parent's board shows nothing of other people's promises but each coming need's totals.** Those are how many are here, its share of the cupboard, how many are still to come, and the most that any one family has yet to bring. They're sent both with the parent's own family and without it. Their own list, their account and any refusal of a promise show nothing of them at all.
- **In those totals, a promise that's marked as not coming looks just like one that was taken back,** even in the parent's own family. But nothing can be taken back once filming has started, so from then until midnight a drop suggests that someone failed, and a family can tell if it was one of its own.
- **A day that's over makes no difference to the totals** once it has taken its shares, except through the cupboard's counts. Those depend on how much had arrived by its start, and on what the teacher packed up. If moving the day or undoing its packing up puts it back on the board, its totals show again.
- The proof covers the four calls that are named in src/privacy.stet, so a call that's added later is only tested. It says nothing of timing or of email.
- **A signed-in person's right to read promises** covers only their own, unless they're a teacher. The compiler checks that the only other readers are the totals, the emails and the rules. That guards the numbers and the marks. Any code on the server can tell who has a promise or a tick for a need and who has missed a move, and an email that calls a day off waits with a copy of its list, so beyond those four calls, keeping that from parents is only tested.

### What the page works out
Each of these is about a function that's given the server's figures. That the views give it the right ones, and put its answer into the right words, is only tested.
- **A day's verdict** is yes just when it has needs and all are safe, and no just when one is short. On the board it covers every filming day that has the date which it names.
- **The status that the form says a promise would give** is the one that the need has once it's saved, if nothing else has changed.
- **The number that a parent is told would cover a need, or make it safe,** is the least that would. Adding it to the number that their form opens with does so, even if they've brought more than they promised.
- **A covered need rests on** just the families whose forgetting would leave it short.
- **The message for parents** lists just the needs that aren't safe, with the short ones first. Each number is the least that would cover the need, or make it safe, if it came from a family that hasn't promised any. From one that has, it may not be enough to make it safe.
- **The meter's blocks** add up to what's wanted, and agree with the need's status. Those that are here, or promised even if one family forgets, are just as many as the worst family's forgetting would leave, up to what's wanted.
- **The dialogs for moving a day and calling it off** name each parent once who is in a family and has something left to bring, and nobody else.

### What can change
- **A parent's promise is accepted just when** they're in a family, filming hasn't started, their screen is up to date, it isn't marked as not coming, and it isn't for fewer than have arrived. **A teacher's tick is accepted just when** the promise is as they saw it. Each saves the number that was given, and touches no other promise. A tick changes nothing else of the club's, except that days which have started take their shares first. It may also queue news of a move.
- **No change to the saved data** lets:
  - anyone make, change or take back another's promise, except that it goes when its need is removed;
  - a promise be made, changed or taken back from its day's saved start on, or change once it's marked as not coming, or drop below what has arrived;
  - anyone but a teacher change days, needs, families, arrivals, the cupboard or someone else's name, or pack up or undo that. The one exception is the server's respelling of older data as it first starts, which moves nobody to another family;
  - a need be renamed while it's promised, or move to another day;
  - a need outlive its day, or a promise its need;
  - someone be put in a family under a second spelling of its name.
- **Respelling older data** leaves no family with two spellings, and gives each thing the sum of the counts that were saved under its spellings, up to 999. That it's run, and that a day which had started first takes just the shares that it had, is only tested. One test starts on a store that an earlier release saved.

## What's only tested
- That a teacher's other changes are accepted and do what they say, that a day starts at the right moment and ends at the right midnight, that one saved without a start gets 3 pm, and that someone who is disabled leaves their family.
- That the calls for teachers refuse everyone else, and that no other call shows a parent who failed. Scenes are played twice with a different failure, and everything that an onlooker can get from the server has to be the same. The onlookers are in the same family, in another and in none, and the promises are equal and unequal. Only one of these scenes gets as far as choosing a password by a mailed link.
- That the emails go, when, and in what words. Random runs of moves, ticks, promises and changes of family are compared with whom the board is counting on and what date each parent last heard, with restarts and a relay that's down. Calling a day off is tried after such runs.
- The order of every list but the board.
- What the Cupboard page shows, adding, recounting and removing things, what goes back when a day is moved, and how many promises the packing form says aren't ticked off. Counts and shares are compared with a plain model through random runs of a teacher's changes, undoing included, as the hours pass.
- The whole way from what people do to what the board says, against a plain model, through random promises, ticks and changes of family.
- Screens that are out of date, people acting at once, lost replies, crashes, past dates and strangers.
- That each of a teacher's controls for a promise changes just what it says, and that the family dialog names the relatives whom saving would give someone.
- What each screen draws, including that the Cupboard page keeps a month with its day on a phone, that each link in the bar can be read and pressed from 360 px up, what the rest of a parent's family is said to be bringing, and that someone in no family is told that their promise isn't counted.
- That the message for parents asks only families that could do what it's for.

These are checked on every change, and aren't proved: that no change to days, needs, arrivals or the cupboard leaves a day that has started with its shares still to take; that what a need took, and its name, stay as they are unless its day moves to a start that's still to come; that a packed-up day isn't moved or packed up again until that's undone; that a tick, a promise or a change of family which counts on a parent again before the start queues any news of a move that they missed; and that no thing is listed twice.

That no arrival outlives its promise is checked on every change, and isn't proved, since the saved type allows a tick of nothing, which no code saves. The proof about what a promise would do relies on it.

## Reading the code
Start with share/supply.stet, which has the idea. src/state.stet has the saved data and its rules, and src/access.stet says who may see what. src/shares.stet shares out the cupboard, and src/respelling.stet brings older names up to date. src/facts.stet says what the saved rows mean, for the claims to compare with, and privacy.stet, previews.stet and sums.stet have only proofs. The other files in src/ export what the screens in site/src/ call, and site/src/answers.stet has what the page works out for itself. `stet test` runs the tests, which are in the .tests files.

The page uses Stet's look, data tables, dialogs, menus, tabs, toasts, combobox and icons. It leaves out tooltips, since most parents will be on phones, so the meter has a key instead. A parent's list for a day is a plain list, since it's a few lines with nothing to sort, and so are the days to pack up, which are links in one order.

## Putting it online
Stet's pages are experimental, and `stet doc KNOWN.pages` lists their known bugs.

For a hosting service, run `stet release --verify --target x86_64-linux-gnu` and then `stet deploy docker`, which adds a Dockerfile and out/backup. Ship everything in out/, and give it these settings. `stet doc DEPLOY BACKUPS` has the rest.
- HOST=0.0.0.0 serves other machines, and PORT is 8080 by default. HOSTS lists the names that people call it by, separated by commas, such as notes.example.com or a router's nas.lan or nas.fritz.box. The server refuses any other, apart from an address or a local name such as localhost.
- STET_BEHIND_PROXY=https says that a proxy in front of it handles TLS. With no proxy, as on a local network, set it to `none`. Passwords and cookies then travel unencrypted.
- DATA is the folder that it saves in, which has to be on a disk that lasts. After the first start, set DATA_THERE=1, so that it won't start empty if that disk is missing. Back it up with `out/backup --from FOLDER --to NEW_FOLDER`, and never with cp.
- ADMIN_EMAIL and ADMIN_PASSWORD add a teacher. Use an address that's yours, since its mail can reset the password. If no teacher can sign in, a new address adds another.
- SMTP is the mail relay's HOST:PORT, and SMTP_LOGIN is user:password@HOST if it needs a login. MAIL_FROM is the sender's address, and SITE_URL is where a mail's links lead.
