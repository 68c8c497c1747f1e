# Which Mary Is Which

A web app for a family history class. A tutor invents several people who share a name, and writes the baptism, marriage and census entries that they left behind. Students sort the entries into people, while the app narrows each person's birth years and warns of what can't fit. After handing in, they see which lives they merged or split, and the tutor sees which entries the class confused most. NOTES.md has the rules.

Until the exercise closes, a student who has handed in is told that a life is split, but never where the rest of it is. That has a limit: a mark still says something about the solution, and 100% confirms the grouping. A tutor who fears that an early finisher, or a second account, will tell the others can keep all marks back until the close.

## Starting it

    ADMIN_EMAIL=you@example.com ADMIN_PASSWORD=a-long-password stet run --watch

That needs Node 22.15 or later, and prints the mail that it would send.

1. Open http://127.0.0.1:8081 and sign in as the admin, who can teach, or can make others tutors under People.
2. Start a class, press **Start from the sample**, and then **Open to the class**.
3. Each student creates an account, and joins with the class's code.

Tutors and admins see everyone's email address, and can invite or disable students. Admins can demote or disable each other.

## What's proved
`stet prove` shows these for every input, and takes Stet's store on trust.

- **Birth years** are exactly the years that all of a person's entries allow. A person gets a warning exactly when they're impossible, and the two entries that it names really can't go together.
- **An entry has at most one person,** since a sorting has one place for each. A move changes no other entry's person, and leaves no entry with someone who isn't listed.
- **Marks** are the same for any two sortings that group the entries alike, and are 100% exactly when the grouping is the tutor's. The counts behind any other mark are only tested.
- **No change, by any route or job, breaks these:**
  - Only a class's tutor changes it, its exercises or their solutions, except that an exercise closes at its time. Students join only by themselves, and only the tutor removes them.
  - An exercise opens only if its lives are possible. Its entries and solution are then fixed, unless it goes back to a draft before anyone has begun. Once it's closed, it stays closed.
  - Only a student of the class changes their own work, and only while the exercise is open and its time hasn't come. Work is never deleted, and never changes once it's handed in.
- **Solutions and work are private rows,** which only three functions and the rules above can look inside. Before the close, those functions give a student no solution and no classmate's work, and give marks only for their own handed-in work, unless the tutor is keeping marks back. That the rest of a reply gives nothing away is only tested.
- **Before the close, a student's marks and lines** are the very same under any two solutions that agree on their three counts, how many lives each of their people mixes, which of those people have only part of a life, and whether any unsorted entry belongs with another. Something is listed as wrongly split exactly when some pair is wrongly apart. What each line says, their order, and that the marking is handed the right work and solution, with every sorted entry's person listed, are only tested.

## What's only tested
`stet test` covers these, mostly by running the real page against the real server.

- Everything on the page, the lines on merged and split lives apart from what's above, and the class's results.
- That allowed actions succeed, since the rules about changes would also hold if everything were refused.
- That joining takes the class's code, and that strangers and removed students see nothing of a class.
- That a student's replies don't depend on the tutor's notes, the order of writing or a classmate's work before the close, nor on the solution before they get marks, nor on more of it than the marks say afterward. src/access.tests plays each scene with two different secrets, and compares them.
- Stale screens, calls that race, lost replies, closing times and restarts.

## Finding your way

- share/ has what both sides use: records, birth years and warnings (lifespan.stet), solutions and sortings.
- src/ is the server. Begin with state.stet, rules.stet and access.stet, and then marking.stet.
- site/ is the page, which starts in site/src/app.stet. The sorting board is board.stet.
- Run `stet accept` after changing a saved type, and `stet release` to write a release to out/.

The page uses Stet's look, sortable board, data table, dialogs, menus and toasts. It leaves widgets/tabs, since each of an exercise's sections has its own address and access rule, so they're links. It leaves widgets/range_slider, since a tutor needs exact years, which are easier to type, and widgets/combobox, since the lists of people are short.

## Putting it online
Stet's pages are experimental, and `stet doc KNOWN.pages` lists their known bugs.

For a hosting service, run `stet release --verify --target x86_64-linux-gnu` and then `stet deploy docker`, which adds a Dockerfile and out/backup. Ship everything in out/, and give it these settings. `stet doc DEPLOY BACKUPS` has the rest.
- HOST=0.0.0.0 serves other machines, and PORT is 8080 by default. HOSTS lists the names that people call it by, separated by commas, such as notes.example.com or a router's nas.lan or nas.fritz.box. The server refuses any other, apart from an address or a local name such as localhost.
- STET_BEHIND_PROXY=https says that a proxy in front of it handles TLS. With no proxy, as on a local network, set it to `none`. Passwords and cookies then travel unencrypted.
- DATA is the folder that it saves in, which has to be on a disk that lasts. After the first start, set DATA_THERE=1, so that it won't start empty if that disk is missing. Back it up with `out/backup --from FOLDER --to NEW_FOLDER`, and never with cp.
- ADMIN_EMAIL and ADMIN_PASSWORD add an admin. Use an address that's yours, since its mail can reset the password. If no admin can sign in, a new address adds another.
- SMTP is the mail relay's HOST:PORT, and SMTP_LOGIN is user:password@HOST if it needs a login. MAIL_FROM is the sender's address, and SITE_URL is where a mail's links lead.
