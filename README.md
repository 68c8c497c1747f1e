# Which Mary Is Which

This is a web app for a family history class, in which students practice telling apart people who share a name.

A tutor invents several such people, and writes the entries that they left behind: baptisms, marriages, censuses, their children's baptisms, their turns as a sponsor or witness, and burials. Students sort the entries into people. As they work, the app narrows each person's birth years, warns of what can't fit, and charts the lives side by side. After handing in, they get a mark and see which lives they merged or split. The tutor sees which entries the class confused most, and each student's average over the term.

Start with [the example](#running-it). After it come [what's proved](#whats-proved), [what's only tested](#whats-only-tested), [the limits](#limits), [the known bugs](#known-bugs), [a map of the code](#finding-your-way) and [how to put it online](#putting-it-online). NOTES.md has the rules in detail.

## Running it

You need Stet, and Node 22.15 or later. Run this in the project's folder:

    ADMIN_EMAIL=you@example.com ADMIN_PASSWORD=a-long-password stet run --watch

Wait until it prints `Open http://127.0.0.1:8081`, which can take a few minutes the first time. It saves its data in the folder data/, and prints each mail in the terminal instead of sending it. In this example you play both the tutor and a student.

**The tutor sets an exercise.**

1. Open http://127.0.0.1:8081, and sign in as `you@example.com` with the password `a-long-password`. You're the admin, who can teach, and can make others tutors under **People**.
2. Type `Monday` under **Name of a new class**, and press **Start the class**. The class's page shows a code like `925A-95PE`. Keep yours for step 6.
3. Press **Start from the sample**, which is a finished exercise with 16 entries about five Mary Sullivans. Press **Open to the class**, and then **Open it**.

**A student joins the class.**

4. Open the same address in a private window, so that the tutor stays signed in. Press **Create an account**. Give the email `ann@example.com`, the name `Ann` and the password `another-password`, and press **Join**.
5. The terminal prints Ann's mail, which begins like this. Type your code from its second line under **Code**, and press **Join** again.

       mail: not sent, to "ann@example.com": "Your code to join"
       mail:   uh7c-9ha2-f9qg

6. Type the class's code under **Class code**, and press **Join the class**. Then open **The Mary Sullivans of Kilbrannock**.

**The student sorts the entries, and gets a mark.**

7. Press **Give to…** on entry 1, and choose **Someone new**. Person A appears, with `Born 1851`. Give entries 5 and 7 to Person A too. You can also drag them.
8. Give entry 2 to Person A, although the menu says `can't fit`. You get two warnings, one of which is `Entries 1 and 2 are both baptisms, and nobody is baptized twice.`
9. Give entry 2 to **Someone new** instead, and then give entries 9 and 13 to that Person B.
10. Press **Hand in**, and then **Hand it in**. Ann gets 27%, since she found 6 of the 22 pairs of entries that belong together, and made no wrong pair. She's told `Person A has only part of a life.`, but not yet where the rest of it is.

**The tutor sees the results.**

11. In the first window, press **Class results**. Ann has sorted `6 of 16`, for 27%. Entries 12 and 15 are the most often confused, with 4 wrong pairs each.
12. Press **Close the exercise**, and then **Close it**. Ann can now read the solution, and her page says `Mary of Gortnagree is split between Person A (entries 1, 5 and 7) and unsorted entries 12 and 15.`

Press Ctrl-C in the terminal to stop the server.

## What's proved

`stet prove` shows that these hold for every input. The proofs take Stet's store on trust, and take as given who is signed in and what role they have. They end at the server's answers, and at the rules for birth years and warnings that the page uses, so they don't cover what the page draws.

### Entries and people
- **Birth years** are exactly the years that all of a person's entries allow. A person gets a warning exactly when they're impossible, and the two entries that it names really can't go together.
- **Nobody is buried twice, or shown alive after their burial,** without a warning. Each of those two warnings is given exactly when it applies, and names the lowest numbers. A person's warnings come once each, in the order in NOTES.md, and someone with no burial gets neither of these two.
- **No child's baptism leaves a parent a year of birth** that's fewer than 12 years before it. That rests on the check of each entry as it comes in.
- **How far a life goes** is worked out for exactly the possible people who have entries. The year is their burial's, or else the last that an entry shows them alive in. The ages are exactly those that they could have been in that year.
- **The chart's scale** covers every birth year and entry that it's given.
- **An entry has at most one person** in a student's sorting. A move that's accepted is saved, and moves just the entry that the browser sent. It loses nobody's name or notes. Saving a person's notes changes nothing else in the sorting.
- **Students get the entries by date.** Any two solutions with the same records give them the same list, whatever order those were written in.
- **If the app finds that two entries read alike,** an exercise opens only if every other entry belongs with both or with neither. So it can't matter which of the two a student picks. This doesn't cover an exercise that an earlier release opened.

### Marks
- **The three counts** are the pairs that are rightly together, wrongly together and wrongly apart. **The mark** is the pairs that both sides put together, out of those that either did, rounded down. It's 100% exactly when the grouping is the tutor's, and neither side's labels count.
- **A student's page of work** has their saved sorting, marked by that exercise's solution. Everyone who may see it gets it, with the marks that they're due and never a server error. Nobody else does.
- **A hand-in** saves the sorting that the student saw, with its names and notes. It's accepted whenever they may still work, have sorted something, and their screen is up to date.
- **Something is listed as wrongly merged** exactly when some pair is wrongly together, and as wrongly split exactly when some pair is wrongly apart.
- **Before the close,** a student's lines are those in NOTES.md, in the board's order, and word for word apart from the people's names.
- **After the close, and for the tutor,** there's one line for each person who mixes lives, and one for each life that's split. Each is made from the right people, lives and entry numbers.
- **The class's results,** when they're given, count each current student's handed-in work once, and no other. They list exactly the entries that were in a wrong pair, with the right counts and the most wrong pairs first, and the six pairs that were most often wrong.

### Averages
- **Each average on a class's page** is of that student's handed-in work in that class, with each exercise once, and of nothing else. Each mark is worked out as on the marked work, and counts equally. The average is rounded down, is never below their worst mark or above their best, and is missing exactly when there's no mark to count.
- **On that page, the tutor gets each current student's average,** which counts marks that are kept back. **A student gets their own,** without those marks, and not the tutor's list. Nobody outside the class gets the page.

### Saved data
No change, by any route or job, breaks these rules:
- Only a class's tutor changes it, its exercises or their solutions, except that an exercise may close by itself once its time has come, and that a class can change hands. Students join only by themselves, and only the tutor removes them.
- A class changes hands only by an admin, and only while its tutor is disabled or a student. That changes nothing else in the class, and none of its students, exercises, solutions or work, which are all that a mark depends on.
- An exercise opens only if it has at least two entries, its lives are possible, and it keeps the rule above about entries that read alike. Its entries and solution are then fixed, unless it goes back to a draft before anyone has begun. Once it's closed, it stays closed.
- Only a student of the class changes their own work, and only while the exercise is open and its time hasn't come. Work is never deleted, and never changes once it's handed in.
- A tutor is never a student of their own class.
- Every exercise has a solution, whose entries are in order and each describe one of its lives. Once it has opened, those are the entries that students have.
- Saved work has one place for each of its exercise's entries, and every sorted entry's person is listed, once.

The proofs about marks rest on the last two. Three kinds of change also have proofs of their own:
- **Giving a class away** is accepted exactly when an admin asks, its tutor is disabled or a student, and the new one is a tutor or an admin who is enabled, has accepted any invitation, and isn't its student. The class then has that tutor, and no other row changes.
- **A new closing time** is accepted only if it's still to come and the exercise hasn't closed.
- **Deleting a draft or a life, or removing a person,** takes nothing from it but what the browser says was on the screen.

### Copies
- **The exercises that a close would give away** are exactly the other drafts and open ones, in that tutor's classes, with which the app finds that at least two of this one's entries read alike. Each has its own title and its class's. Only the exercise's tutor gets the list.

### Accounts
- **Only an admin** disables or enables an account, or deletes an invitation, by any route or job.
- **The accounts chosen for a tutor's People list** are exactly their own and those of the current students of their classes, and an admin gets everyone's.
- **The addresses chosen for a class's page and its results** are exactly those of its current students whom the app finds to share a name with another, each under the right student. Only its tutor gets any.
- **The classes chosen as having lost their tutor** are exactly those whose tutor is disabled or a student, and only an admin gets them.

### What stays hidden
- **A try at joining** that's within the limit on guesses lets someone into a class exactly when it has the class's current code, and they aren't its tutor.
- **Solutions and students' sortings are sealed.** Only three functions, which check who is asking, and the rules above can look inside them.
- **Before the close, an exercise's pages tell a student nothing of a classmate's work,** even by how they refuse. **They tell nothing of the solution either,** apart from the student's own marks. That covers the seven queries in src/privacy.stet.
- **Those marks tell the student only** their three counts, how many lives each of their people mixes, which of those people have only part of a life, and whether any unsorted entry belongs with another. Two solutions that agree on that much give them the very same marks and lines.

## What's checked as it runs
- Only a tutor or an admin can set someone else's name. A change that breaks this isn't saved.
- Whenever a value comes in, the server checks its years and lengths, that nobody is born after their entry, and that a parent is born at least 12 years before their child's baptism.
- A new release checks the rows that it finds, and won't start unless every exercise has a whole solution, all work fits its exercise, and no tutor is a student of their own class.

## What's only tested

`stet test` tries these on chosen and generated cases, mostly by running the real page against the real server. None of them is proved.

### The page
- Everything that the page draws is only tested. That includes the badges, the figures that it works out in Class results, the tutor's Try it out, and the example above.
- Tests check that the page uses each person's own entries, and that a deletion says truly what was on the screen.
- Tests check that the chart's entries don't hide each other, and that each count and mark in Class results, each student's address and each menu can be read without scrolling sideways. They use the longest names, at the widths in src/scenes/widths.tests, from 320 to 1920.

### Wording and order
- The wording of each warning, of how far a life goes, of a person's name, of the averages and of the warning about copies is only tested. So is which reason a warning gives, other than the two about burials.
- The lines of mistakes after the close, and the order of their lives, are compared with a plain model.
- The order of a class's students, of ties in its results and of copies is only tested.
- Which entries read alike, and which names count as the same, are only tested.

### Accounts and classes
- Signing in and who may change a role are only tested, although every proof about a student, a tutor or an admin relies on them. So is whatever else isn't proved of accounts, such as invitations and resetting a password.
- The limit on guessing a class's code is only tested, and so is ignoring the code's case, spaces and hyphen.
- Tests check that People's list, a class's page and its results are made from the accounts and addresses that were chosen for them, and that no other route sends an address.
- Tests check that an admin is sent just the title and the tutor's name of a class that has lost its tutor.

### Secrets
- Tests check that strangers and removed students get nothing of a class from any route. A removed student may rightly come back with a code, so joining is tried with strangers, and with a changed code.
- Tests check that no route's reply to a student depends on the tutor's notes, the order of writing, a draft copy or a classmate's work before the close. Nor does one depend on the solution before they get marks, or on more of it than the marks say afterward, or give away a classmate's average. For the first screen, the class's page and the replies to saves, these tests are all that keeps a solution or a classmate's work hidden.
- To do that, src/access.tests plays each scene with two different secrets, and compares the replies. Those scenes lift the limit on guessing codes, so that each try at joining gets its real reply. Nothing checks whether the time that a reply takes gives a secret away.

### The server
- Tests check that the lists of exercises show the right marks, and none that's kept back, and that a class's page has its students' own names.
- Tests check that a class's page and its results never end in a server error.
- The limits of 60 entries, 60 lives and 100 people are only tested, and so is deleting one entry.
- Tests check that the other allowed actions succeed, since the rules about changes would also hold if everything were refused.
- Tests cover stale screens, calls that race or come twice, lost replies, closing times and restarts.
- Tests start the server on files that two earlier releases wrote. Work in test/saved_before_burials keeps its entries, numbers, people and mark. The exercise in test/saved_with_a_toss_up carries on, although it would now be refused.
- test/full_term.py checks that the built server sends a class's page within a second, with the right averages, when 30 students have each handed in 20 exercises of 60 entries. `stet test --scripts` runs it, and it needs Python 3.9 or later.

## Limits

### Writing an exercise
- **An exercise has 2 to 60 entries,** and up to 60 lives. Its years run from 1600 to 2000. A student can have up to 100 people in it.
- **Only years are compared.** A parent may die before their child is baptized, so a baptism in the year after a parent's burial always fits, even a mother's. One that's two or more years after it never does. So an exercise with a late baptism like that won't open.
- **Only some toss-ups are caught.** An exercise doesn't open if two of its entries read alike and a third belongs with just one of them, since its mark would be a toss-up. Case, spaces and punctuation count for nothing in that, but any other difference does, even a fada. Two like entries that have no others can be one life or two, and a student is marked on whether they put them together.
- **Lives can share a name,** and the tutor isn't warned. A student may then read that they merged Mary Sullivan and Mary Sullivan, and the names can't be changed by then.

### Keeping the answer secret
- **A mark says something about the solution,** although a student isn't told where the rest of a split life is until the close, and 100% confirms the grouping. So an early finisher can tell the others, and a student who makes a second account gets a second try. Marks are shown at each hand-in unless the tutor keeps them back until the close, under **Details**.
- **Closing an exercise answers any copy of it.** The tutor is warned of each of their own drafts and open exercises with which at least two of its entries read alike. Other tutors' exercises, and copies made later, aren't covered. A copy opens with no warning even in the class that has seen its solution.
- **Any tutor can read the sample's solution,** by starting from it in a class of their own. That includes one who is a student in a class where it's open.

### Classes and accounts
- **A class's code works until the tutor changes it.** Until then a removed student can join again, and someone who joins after a close can read their classmates' handed-in work and marks.
- **Classmates' marks are in a closed exercise's results.** No student is sent a classmate's average, but anyone in the class could work one out by hand.
- **A tutor and a student can see different averages** while a mark is kept back, since it counts in the tutor's figure at once. Neither page says why.
- **An admin can come by any class,** with its solutions and its students' work. They need only demote its tutor, and then give the class to themselves under **People**.
- **Make admin takes one press, with no question.** The new admin can then demote or disable any other, including the one who pressed it.
- **Nobody can change their name once they've joined.** The first admin is always called Admin, so the class in the example says `Taught by Admin`.

## Known bugs
- **Try it out can change a tutor's grouping when the draft is edited in another tab.** Give the sample's entries 1 and 5 to one person, and in a second tab change entry 5's year from 1874 to 1884. The entries are numbered again, and with no notice that person has the marriage of 1882 instead. Nothing that's saved is harmed, and a reload starts the trial again.
- **Details can't be saved if the exercise closes after a new closing time was typed there.** The time's field goes away, so it can't be put back, and every **Save** is refused with `It has already closed, so it can't be given more time.` **Cancel** throws away the other changes too, such as a new introduction, so copy those first.

## Finding your way

- share/ has what both sides use: records, birth years and warnings (lifespan.stet), solutions, sortings, and the three ways of comparing text (text_keys.stet).
- src/ is the server. Begin with state.stet, rules.stet and invariants.stet, and then marking.stet, mistakes.stet and averages.stet. access.stet lists the files in src/access/, each of which says who may do one kind of thing. privacy.stet, replies.stet and src/proofs/ have only proofs.
- site/ is the page, which starts in site/src/app.stet. The sorting board is board.stet, and Lives at a glance is chart.stet.
- Each .tests file is beside the code that it tests, and src/scenes/ has the helpers that they share. AGENTS.md says which helper to use.
- proofs/ has proofs that took a long search, which `stet prove` keeps so that it's quick elsewhere.

A change has to pass `stet prove --thorough`, and then `stet test --thorough --scripts`. Run `stet accept` after changing a saved type.

The page uses Stet's look, sortable board, data table, dialogs, menus and toasts. It leaves widgets/tabs, since each of an exercise's sections has its own address and access rule, so they're links. It leaves widgets/range_slider, since a tutor needs exact years, which are easier to type, and widgets/combobox, since the lists of people are short. Stet has no part for charts, so Lives at a glance is drawn here. It leaves extra/data_table, since its rows are drawings on one scale and have no columns to sort, extra/zoomable, since it fits any window, and widgets/tooltips, since each icon's number leads to a card that says more.

## Putting it online

Stet's support for web pages is experimental, so it may have bugs of its own.

Run `stet release`, which proves and tests the project and writes the server to out/. For a different machine, add its kind, as in `--target x86_64-linux-gnu`. Ship everything in out/, and give it these settings as environment variables.
- HOST=0.0.0.0 serves other machines, and PORT is 8080 by default. HOSTS lists the names that people call it by, separated by commas, such as notes.example.com or a router's nas.lan or nas.fritz.box. The server refuses any other, apart from an address or a local name such as localhost.
- STET_BEHIND_PROXY=https says that a proxy in front of it handles TLS. With no proxy, as on a local network, set it to `none`. Passwords and cookies then travel unencrypted.
- DATA is the folder that it saves in, which has to be on a disk that lasts. After the first start, set DATA_THERE=1, so that it won't start empty if that disk is missing.
- ADMIN_EMAIL and ADMIN_PASSWORD add an admin. Use an address that's yours, since its mail can reset the password. If no admin can sign in, a new address adds another.
- SMTP is the mail relay's HOST:PORT, and SMTP_LOGIN is user:password@HOST if it needs a login. MAIL_FROM is the sender's address, and SITE_URL is where a mail's links lead.

For a hosting service, run `stet release --verify --target x86_64-linux-gnu` and then `stet deploy docker`, which adds a Dockerfile and out/backup. Back the data up with `out/backup --from FOLDER --to NEW_FOLDER`, and never with cp. Neither the Dockerfile nor out/backup has been tried, since `stet deploy docker` doesn't run with the copy of Stet that this was written with.

Once a tutor has saved a child's baptism, a sponsor or a burial, a release from before those kinds won't start on the data. Going back to one then takes a backup.
