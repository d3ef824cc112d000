# Enough Clay for Friday

This is a school animation club's wanted board. It keeps asking for supplies until filming could go ahead even if any one family forgot.

A teacher posts what each filming day needs, and parents promise what they can bring. The board shows the soonest and shakiest needs first, and marks each in one of three ways.
- A need is **short** if there won't be enough even when every promise is kept.
- It's **covered** if there will be enough, but one family could spoil that by forgetting.
- It's **safe** if there will be enough even if any one family forgets.

The teacher ticks things off as they arrive, and packs the leftovers into a cupboard, which counts toward the coming days. Parents are emailed their list on the afternoon before filming, and when their day moves or is called off. NOTES.md has the exact rules.

## Running one filming day
You need Stet, and Node 22.15 or later. Start the app from this folder:

    ADMIN_EMAIL=you@example.com ADMIN_PASSWORD=a-long-password stet run

It has no mail settings yet, so it prints each email in the terminal.

1. Open http://127.0.0.1:8080, and sign in with that address and password. You're the teacher.
2. Go to **Filming days**. Enter `The moon landing` and next Friday's date, and press **Post filming day**.
3. Enter `Clay` under **What's needed** and `6` under **How many**, and press **Add to the board**. The need is **short**.
4. Go to **Families**, and press **Invite someone**. Invite `Ann`, at `ann@example.com`, into the family `Okafor`. Then invite `Bo`, at `bo@example.com`, into `Berg`. The terminal prints a link for each.
5. Open Ann's link in a private window, set a password, and sign in as her. Enter `6` under the clay, and press **Promise**. The need is **covered**, since it all rests on the Okafors.
6. Open Bo's link in that window, and do the same as him. The need is **safe**, since either family's clay would be enough.
7. When Ann's clay comes, open the day in the teacher's window, choose **Tick off arrivals**, and press **Tick off** beside her name.
8. Once filming has started, press **Pack up** on the same page, and say how much is left. That goes into the **Cupboard**. Bo's clay never came, so he's listed under **Not brought**, which only teachers see.

Parents can also create their own accounts, and wait for you to put them in a family. Any teacher can make another, and can demote or disable any teacher but themselves.

## Its limits
**The app can't tell when the same things are counted in two places.** "Already at school" is for things outside the cupboard. If a teacher counts them in both, a need can look safer than it is.

**Some lookalikes still make two names.** Capitals, spacing and the style of an apostrophe, quote or dash make no difference, but these do:
- a letter with an accent and without, as in Müller and Muller;
- letters of different alphabets, such as Latin A and Cyrillic А, and full-width letters and digits;
- `'` and `"`, or two marks and one, as in `12''` and `12"`, or `--` and `-`;
- a dash and a space, or a dash with spaces around it and without;
- marks that only look like a quote or a dash, such as ʾ and ʿ, the Hebrew geresh ׳, the saltillo ꞌ and the Japanese ー.

Parents who share a home forget together, so they belong in one family. A misspelled family counts as another, so a need can look safer than it is. A misspelled need gets nothing from the cupboard.

**A parent may be able to guess from the totals who failed,** above all if few families have promised. The board names nobody, but it shows how much is still to come, the most that any one family has to bring, and what the rest of the parent's own family is bringing. Nothing can be taken back once filming has started, so a drop after that suggests that someone failed, and a family can tell if it was one of its own. A past day's totals can show again if it's moved or its packing up is undone, and the cupboard's counts depend on what arrived.

## What's proved, and what's only tested
`stet prove` shows the following for any saved data and any input. The proofs are about calls that don't panic. They take the word of Stet's store and sign-in code, and take it as given which spellings are of one name.
- **The server calls a need short, covered or safe just as defined above,** going by the saved promises, ticks and families and by the need's share of the cupboard.
- **The board has every need of a coming day once, in the right order.** A parent's list has just their own promises, and the teacher's lists have the right promises under the right families.
- **Nobody can change another's promise,** except that it goes when its need is removed, and no promise can be made, changed or taken back once filming has started. Only a teacher can change days, needs, families, ticks or the cupboard, apart from the server's merging of older spellings at its first start.
- **A parent's board shows nothing of other people's promises but the totals,** and their own list, their account and a refusal of their promise show nothing of them at all. This covers the four calls in src/privacy.stet, and says nothing of timing or email.
- **Each need's share of the cupboard is right, and no more is set aside than the cupboard has.** Removing a need puts in nothing that was already at school, and undoing packing up takes out just what it added. If an earlier release kept no record of that, it's an estimate.
- **The list that's made for an email has just what the board expects of that one parent.**
- **Given the server's figures, the page works out the right answers** for a day's verdict, a need's meter, and what a parent's promise would do.

The claims in the code say exactly what each of those covers, and prove some smaller things too. These are only tested, by `stet test`:
- that the emails go, when, to whom and in what words;
- which spellings are of one name;
- that the teachers' calls refuse everyone else, and that no other call shows a parent who failed;
- when a day starts and ends, and that it takes its shares as they stood at its start;
- that a teacher's other changes do what they say, and that older data opens;
- that each screen shows the right figures in the right words, and what happens when people act at once or the server crashes.

A few rules aren't proved, but are checked on every change, which is refused if it breaks one. For example, a packed-up day can't be moved, and a parent who is counted on again before the start must have news of a missed move queued.

## Reading the code
Start with share/supply.stet, which has the idea. src/state.stet has the saved data, src/rules.stet has what every change must pass, and src/access.stet says who may see what. src/shares.stet shares out the cupboard, and src/emails/ has the three emails. src/older_data.stet and src/respelling.stet are only there for what earlier releases saved. src/facts.stet says what the saved rows mean, for the proofs to compare with. Most other files in src/ export what the screens in site/src/ call. AGENTS.md says what to keep in mind when you change them, and `stet run --watch` shows your changes at http://127.0.0.1:8081.

The page uses Stet's look, data tables, dialogs, menus, tabs, toasts, combobox and icons. It leaves out tooltips, since most parents will be on phones, so the meter has a key instead. A parent's list for a day and the days to pack up are plain lists, since they're a few lines with nothing to sort.

## Putting it online
Stet's pages are experimental, and `stet doc KNOWN.pages` lists their known bugs.

For a hosting service, run `stet release --verify --target x86_64-linux-gnu` and then `stet deploy docker`, which adds a Dockerfile and out/backup. Ship everything in out/, and give it these settings. `stet doc DEPLOY BACKUPS` has the rest.
- HOST=0.0.0.0 serves other machines, and PORT is 8080 by default. HOSTS lists the names that people call it by, separated by commas, such as notes.example.com or a router's nas.lan or nas.fritz.box. The server refuses any other, apart from an address or a local name such as localhost.
- STET_BEHIND_PROXY=https says that a proxy in front of it handles TLS. With no proxy, as on a local network, set it to `none`. Passwords and cookies then travel unencrypted.
- DATA is the folder that it saves in, which has to be on a disk that lasts. After the first start, set DATA_THERE=1, so that it won't start empty if that disk is missing. Back it up with `out/backup --from FOLDER --to NEW_FOLDER`, and never with cp.
- ADMIN_EMAIL and ADMIN_PASSWORD add a teacher. Use an address that's yours, since its mail can reset the password. If no teacher can sign in, a new address adds another.
- SMTP is the mail relay's HOST:PORT, and SMTP_LOGIN is user:password@HOST if it needs a login. MAIL_FROM is the sender's address, and SITE_URL is where a mail's links lead.
