# Enough Clay for Friday

A school animation club's wanted board. It keeps asking for supplies until filming could go ahead even if any one family forgot.

A teacher posts what each filming day needs, and ticks things off as they arrive. Parents see the shakiest needs first, are told how many would help, and get their list by email on the afternoon before. Each need is **short**, **covered** if every promise is kept, or **safe**. NOTES.md has the rules, and the questions that the brief left open.

## Starting it
    ADMIN_EMAIL=you@example.com ADMIN_PASSWORD=a-long-password stet run --watch

Open http://127.0.0.1:8081, and sign in with those as the teacher. Post a day under **Filming days**, and invite parents under **Families**. They can also create an account, and wait for you to put them in a family. With no mail settings, each email is printed instead. It needs Node 22.15 or later.

Any teacher can make another, and can demote or disable any teacher but themselves.

## What's proved
`stet prove` shows these for every input.
- **Given a list of what each parent has yet to bring,** a need is safe just when no one family's forgetting would leave too little, and short just when all the promises wouldn't be enough. Making that list from the saved promises is only tested.
- **For one promise,** nothing counts both as here and as still to come, and nothing counts as not brought unless the day is over or a teacher has said so.
- **The sort of the board** drops nothing, and puts short before covered before safe. The order within those is only tested.
- **Given the other families' figures,** the number that a parent is told would cover a need, or make it safe, is the least that would. Getting those figures is only tested.
- **No change to the saved data** lets:
  - anyone make, change or take back another's promise, except that it goes when its need is removed;
  - a promise change after its day's saved end, or once it's marked as not coming, or drop below what has arrived;
  - anyone but a teacher change days, needs, families or arrivals;
  - a need be renamed while it's promised.

  That the right changes are accepted, and that a day ends at the right midnight, is only tested.
- **A signed-in person's right to read promises** covers only their own, unless they're a teacher. The compiler checks that the only other readers are the totals, the reminder email and the rules.

## What's only tested
- That a parent can't tell which family failed. A scene is played twice with the families swapped, and everything that a third parent can get from the server has to be the same.
- That the server's figures match a plain model, through random promises, ticks and changes of family.
- Screens that are out of date, people acting at once, lost replies, crashes, past dates, strangers and reminders.
- The figures, lists and blocks on each screen. Nothing about the drawing of the page is proved.

That no need, promise or arrival outlives what it belongs to is checked on every change.

## Reading the code
Start with share/supply.stet, which has the idea. src/state.stet has the saved data and its rules, and src/access.stet says who may see what. The other files in src/ export what the screens in site/src/ call. `stet test` runs the tests, which are in the .tests files.

The page uses Stet's look, data tables, dialogs, menus, tabs, toasts, combobox and icons. It leaves out tooltips, since most parents will be on phones, so the meter has a key instead. A parent's list for a day is a plain list, since it's a few lines with nothing to sort.

## Putting it online
Stet's pages are experimental, and `stet doc KNOWN.pages` lists their known bugs.

For a hosting service, run `stet release --verify --target x86_64-linux-gnu` and then `stet deploy docker`, which adds a Dockerfile and out/backup. Ship everything in out/, and give it these settings. `stet doc DEPLOY BACKUPS` has the rest.
- HOST=0.0.0.0 serves other machines, and PORT is 8080 by default. HOSTS lists the names that people call it by, separated by commas, such as notes.example.com or a router's nas.lan or nas.fritz.box. The server refuses any other, apart from an address or a local name such as localhost.
- STET_BEHIND_PROXY=https says that a proxy in front of it handles TLS. With no proxy, as on a local network, set it to `none`. Passwords and cookies then travel unencrypted.
- DATA is the folder that it saves in, which has to be on a disk that lasts. After the first start, set DATA_THERE=1, so that it won't start empty if that disk is missing. Back it up with `out/backup --from FOLDER --to NEW_FOLDER`, and never with cp.
- ADMIN_EMAIL and ADMIN_PASSWORD add a teacher. Use an address that's yours, since its mail can reset the password. If no teacher can sign in, a new address adds another.
- SMTP is the mail relay's HOST:PORT, and SMTP_LOGIN is user:password@HOST if it needs a login. MAIL_FROM is the sender's address, and SITE_URL is where a mail's links lead.
