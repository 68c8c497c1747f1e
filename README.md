# Which Mary Is Which

A web app for a family history class. A tutor invents several people who share a name, and writes the entries that they left behind: baptisms, marriages, censuses, their children's baptisms, their turns as a sponsor or witness, and burials. Students sort the entries into people, while the app narrows each person's birth years, says how far their life goes, warns of what can't fit, and charts the lives side by side. After handing in, they see which lives they merged or split, and the tutor sees which entries the class confused most. NOTES.md has the rules.

An entry shows its person alive in its year, so it can't be from a year after their burial. A child's baptism shows that only for the year before, since a parent may die first. That has a limit: only years are compared. A baptism in the year after a parent's burial always fits, even a mother's. One that's two or more years after it never does, even if the child was baptized late.

An exercise doesn't open if two of its entries read alike and a third belongs with just one of them, since its mark would be a toss-up. Case, spaces and punctuation count for nothing in that, and each name, place and wording is compared with its counterpart. That has a limit: any other difference, even a fada, makes two entries different. The warning about copies, below, goes by the same rule.

Until the exercise closes, a student who has handed in is told that a life is split, but never where the rest of it is. That has a limit: a mark still says something about the solution, and 100% confirms the grouping. A tutor who fears that an early finisher, or a second account, will tell the others can keep all marks back until the close.

A class's page shows the tutor each student's average over the term, and a student their own. A student's lists of exercises have their marks too. A mark that's kept back is in neither their lists nor their average until the close, though it counts in the tutor's figure at once. No student is sent a classmate's average. That has a limit: the results of a closed exercise show classmates' marks, which anyone in the class could average by hand.

If students of a class share a name, its tutor sees each one's email address with that name. No other address is on a class's page or its results, since those are often shown to the room.

Closing an exercise shows its solution to the class, which also answers any copy of it. So the tutor is warned of each of their drafts and open exercises that shares at least two entries with it: when they close it, and at the top of its pages while it has a closing time. That has a limit too: other tutors' exercises, and copies made later, aren't covered.

## Starting it

    ADMIN_EMAIL=you@example.com ADMIN_PASSWORD=a-long-password stet run --watch

That needs Node 22.15 or later, and prints the mail that it would send.

1. Open http://127.0.0.1:8081 and sign in as the admin, who can teach, or can make others tutors under People.
2. Start a class, press **Start from the sample**, and then **Open to the class**.
3. Each student creates an account, and joins with the class's code.

Under People, a tutor sees the names and addresses of their own students, and can invite a student. An admin sees everyone, and only an admin disables or enables an account, or deletes an invitation. Admins can demote or disable each other.

If a class's tutor is disabled or made a student, an admin can give the class to any tutor or admin, including themselves, under People. So an admin can come by any class, with its solutions and its students' work, by first demoting its tutor.

## What's proved
`stet prove` shows these for every input, and takes Stet's store on trust. The proofs end at the server's answers, and at the rules for birth years and warnings that the page uses. What the page draws from those is only tested. So are signing in and who may change a role, which every rule below about a student, a tutor or an admin relies on.

### Entries and people
- **Birth years** are exactly the years that all of a person's entries allow. A person gets a warning exactly when they're impossible, and the two entries that it names really can't go together. Which reason a warning gives, other than the two about burials, is only tested. So is that the page uses each person's own entries.
- **Nobody is buried twice, or shown alive after their burial,** without a warning. Each of those two warnings is given exactly when it applies, and names the lowest numbers. A person's warnings come once each, in the order in NOTES.md, and someone with no burial gets only the first three. Their wording is only tested.
- **No child's baptism leaves a parent a year of birth** that's fewer than 12 years before it. That rests on the check of each entry as it comes in.
- **How far a life goes** is worked out for exactly the possible people who have entries. The year is their burial's, or else the last that an entry shows them alive in. The ages are exactly those that they could have been in that year. Putting those into a line is only tested.
- **The chart's scale** covers every birth year and entry that it's given. The rest of the chart is only tested, including that its entries don't hide each other.
- **An entry has at most one person** in a student's sorting. A move that's accepted is saved, and moves just the entry that the browser sent. It loses nobody's name or notes. Saving a person's notes changes nothing else in the sorting.
- **Students get the entries by date.** Any two solutions with the same records give them the same list, whatever order those were written in.
- **If two entries read alike,** an exercise opens only if every other entry belongs with both or with neither. So it can't matter which of the two a student picks, though whether they put the two together still counts. What reads alike is only tested. An exercise that an earlier release opened isn't checked.

### Marks
- **The three counts** are the pairs that are rightly together, wrongly together and wrongly apart. **The mark** is the pairs that both sides put together, out of those that either did, rounded down. It's 100% exactly when the grouping is the tutor's, and neither side's labels count.
- **A page of work** has that student's saved sorting, marked by that exercise's solution. Everyone who may see it gets it, with the marks that they're due and never a server error. Nobody else does. The tutor's page for trying out an exercise is only tested.
- **A hand-in** saves the sorting that the student saw, with its names and notes. It's accepted whenever they may still work, have sorted something, and their screen is up to date.
- Something is listed as wrongly merged exactly when some pair is wrongly together, and as wrongly split exactly when some pair is wrongly apart.
- **Before the close,** a student's lines are those in NOTES.md, word for word and in the board's order. How a person's name is spelled out is only tested.
- **After the close, and for the tutor,** there's one line for each person who mixes lives, and one for each life that's split. Each is made from the right people, lives and entry numbers. Putting those into a sentence, and the order of the lives, are only tested.
- **The class's results** count each current student's handed-in work once, and no other. They list exactly the entries that were in a wrong pair, with the right counts and the most wrong pairs first, and the six pairs that were most often wrong. How ties are broken, and the figures that the page works out, are only tested. So is that the results never end in a server error.

### Averages
- **Each average on a class's page** is of that student's handed-in work in that class, with each exercise once, and of nothing else. Each mark is worked out as on the marked work, and counts equally. The average is rounded down, is never below their worst mark or above their best, and is missing exactly when there's no mark to count.
- **The tutor gets each current student's average,** which counts marks that are kept back. **A student gets their own,** without those marks, and not the tutor's list. Nobody outside the class gets the page.
- These are only tested: that nothing else gives a student a classmate's average; that the lists of exercises show the right marks, and none that's kept back; the wording, and the students' names and order; and that the page never ends in a server error.

### Saved data
No change, by any route or job, breaks these:
- Only a class's tutor changes it, its exercises or their solutions, except that an exercise may close by itself once its time has come, and that a class can change hands. Students join only by themselves, and only the tutor removes them.
- A class changes hands only by an admin, and only while its tutor is disabled or a student. That changes nothing else in the class, and none of its students, exercises, solutions or work, which are all that a mark depends on.
- An exercise opens only if it has at least two entries, its lives are possible, and it keeps the rule above about entries that read alike. Its entries and solution are then fixed, unless it goes back to a draft before anyone has begun. Once it's closed, it stays closed.
- Only a student of the class changes their own work, and only while the exercise is open and its time hasn't come. Work is never deleted, and never changes once it's handed in.
- A tutor is never a student of their own class.
- Every exercise has a solution, whose entries are in order and each describe one of its lives. Once it has opened, those are the entries that students have.
- Saved work has one place for each of its exercise's entries, and every sorted entry's person is listed, once.

The proofs about marks rest on the last two. A new release checks the last three of all the rows that it finds, and won't start if one is false.

**Giving a class away** is accepted exactly when an admin asks, its tutor is disabled or a student, and the new one is a tutor or an admin who is enabled, has accepted any invitation, and isn't its student. The class then has that tutor, and no other row changes.

**A new closing time** is accepted only if it's still to come and the exercise hasn't closed.

**Deleting a draft or a life, or removing a person,** takes nothing from it but what the browser says was on the screen. Deleting one entry is only tested, and so is that the page says truly what it showed.

### Copies
- **The exercises that a close would give away** are exactly the other drafts and open ones, in that tutor's classes, with which at least two of this one's entries read alike. Each has its own title and its class's. Only the exercise's tutor gets the list. Its order, its wording and what reads alike are only tested.

### Accounts
- **Only an admin** disables or enables an account, or deletes an invitation, by any route or job.
- **The accounts chosen for a tutor's People list** are exactly their own and those of the current students of their classes, and an admin gets everyone's. That the list is made from those is only tested.
- **The addresses chosen for a class's page and its results** are exactly those of its current students who share a name with another, each under the right student. Only its tutor gets any. Which names count as the same is only tested. So is that the routes pass on that choice, and that no other route but People's sends an address.
- **The classes chosen as having lost their tutor** are exactly those whose tutor is disabled or a student, and only an admin gets them. That the admin is sent just their titles and their tutors' names is only tested.

### What stays hidden
- **Joining** lets someone into a class exactly when they give its current code, and aren't its tutor. A try that's over the limit on guesses is refused first. That limit, and ignoring the code's case, spaces and hyphen, are only tested.
- **Solutions and students' sortings are sealed.** Only three functions, which check who is asking, and the rules above can look inside them.
- **Before the close, an exercise's pages tell a student nothing of a classmate's work,** even by how they refuse. **They tell nothing of the solution either,** apart from the student's own marks. That covers the seven queries in src/privacy.stet. The first screen, the class's page and the replies to saves are only tested.
- **Those marks tell the student only** their three counts, how many lives each of their people mixes, which of those people have only part of a life, and whether any unsorted entry belongs with another. Two solutions that agree on that much give them the very same marks and lines.

## What's checked as it runs
- Only a tutor or an admin can set someone else's name. A change that breaks this isn't saved.
- Years, lengths, that nobody is born after their entry, and that a parent is born at least 12 years before their child's baptism, are checked whenever a value comes in.

## What's only tested
`stet test` covers these, mostly by running the real page against the real server.

- Everything on the page, including the badges, and whatever is named as only tested above. The wording of the lines after the close is also compared with a plain model.
- That each count and mark in Class results, each student's address and each menu can be read without scrolling sideways. That's tried with the longest names, at the widths in src/scenes/widths.tests, from 320 to 1920.
- The rest of accounts and roles, and the limits of 60 entries and 100 people.
- That the other allowed actions succeed, since the rules about changes would also hold if everything were refused.
- That strangers and removed students get nothing of a class from any route. A removed student may rightly come back with a code, so joining is tried with strangers there, and with a changed code in src/classes.tests.
- That no route's reply to a student depends on the tutor's notes, the order of writing, a draft copy or a classmate's work before the close, nor on the solution before they get marks, nor on more of it than the marks say afterward. Nor does any give away a classmate's average. src/access.tests plays each scene with two different secrets, and compares them. Those scenes lift the limit on guessing codes, so that each try at joining gets its real reply. Nothing checks whether the time that a reply takes gives a secret away.
- That data from the release before burials opens, with the same entries, numbers, people and mark. test/saved_before_burials has files that it wrote.
- That an exercise which an earlier release opened carries on, even if it would now be refused as a toss-up. test/saved_with_a_toss_up has that release's files.
- That the built server sends a class's page within a second, with the right averages, when 30 students have each handed in 20 exercises of 60 entries. That's test/full_term.py, which needs Python 3.9 or later.
- Stale screens, calls that race, lost replies, closing times and restarts.

## Finding your way

- share/ has what both sides use: records, birth years, warnings and how far a life goes (lifespan.stet), solutions and sortings.
- src/ is the server. Begin with state.stet, rules.stet, invariants.stet and access.stet, and then marking.stet, mistakes.stet and averages.stet. namesakes.stet chooses the addresses that a class's pages show. privacy.stet and replies.stet have only proofs.
- site/ is the page, which starts in site/src/app.stet. The sorting board is board.stet, and Lives at a glance is chart.stet.
- proofs/ has proofs that took a long search, which `stet prove` keeps so that it's quick elsewhere.
- Run `stet accept` after changing a saved type, and `stet release` to write a release to out/.

The page uses Stet's look, sortable board, data table, dialogs, menus and toasts. It leaves widgets/tabs, since each of an exercise's sections has its own address and access rule, so they're links. It leaves widgets/range_slider, since a tutor needs exact years, which are easier to type, and widgets/combobox, since the lists of people are short. Stet has no part for charts, so Lives at a glance is drawn here. It leaves extra/data_table, since its rows are drawings on one scale and have no columns to sort, extra/zoomable, since it fits any window, and widgets/tooltips, since each icon's number leads to a card that says more.

## Putting it online
Stet's pages are experimental, and `stet doc KNOWN.pages` lists their known bugs.

For a hosting service, run `stet release --verify --target x86_64-linux-gnu` and then `stet deploy docker`, which adds a Dockerfile and out/backup. Ship everything in out/, and give it these settings. `stet doc DEPLOY BACKUPS` has the rest.
- HOST=0.0.0.0 serves other machines, and PORT is 8080 by default. HOSTS lists the names that people call it by, separated by commas, such as notes.example.com or a router's nas.lan or nas.fritz.box. The server refuses any other, apart from an address or a local name such as localhost.
- STET_BEHIND_PROXY=https says that a proxy in front of it handles TLS. With no proxy, as on a local network, set it to `none`. Passwords and cookies then travel unencrypted.
- DATA is the folder that it saves in, which has to be on a disk that lasts. After the first start, set DATA_THERE=1, so that it won't start empty if that disk is missing. Back it up with `out/backup --from FOLDER --to NEW_FOLDER`, and never with cp.
- ADMIN_EMAIL and ADMIN_PASSWORD add an admin. Use an address that's yours, since its mail can reset the password. If no admin can sign in, a new address adds another.
- SMTP is the mail relay's HOST:PORT, and SMTP_LOGIN is user:password@HOST if it needs a login. MAIL_FROM is the sender's address, and SITE_URL is where a mail's links lead.

Once a tutor has saved a child's baptism, a sponsor or a burial, a release from before those kinds won't start on the data. Going back to one then takes a backup.
