# Notes

## Open questions about the spec

None.

## Rules that always hold

### Who may do what
- Anyone may create an account, and is then a student. Only an admin makes someone a tutor.
- Nobody but an admin can disable or enable an account, or delete an invitation.
- An admin sees everyone's email address. A tutor receives only their own, and those of the current
  students of the classes that they teach. Nobody else is sent another person's.
- Only a tutor starts a class, and only its tutor changes it or its exercises. Other tutors and
  admins have no more access to what's in it than a stranger has.
- A class changes hands only by an admin, and only while its tutor is disabled or a student. That
  changes no entry, solution, work or mark, nor the class's code, students or closing times.
- A student joins a class only by themselves, with its code. Only its tutor removes them, and a
  tutor is never a student of their own class.
- Someone outside a class sees nothing of it, except that an admin sees its title and its tutor's
  name while that tutor is disabled or a student.

### What stays hidden
- Students see nothing of an exercise while it's a draft, and never receive a warning about copies.
- The tutor's solution (the lives, whom each entry describes, and the tutor's notes) is hidden from
  students until the exercise closes, apart from the marks for their own handed-in work.
- Until the close, those marks say that a life is split, but never where the rest of it is. A
  student gets only these:
  - their mark, and their counts of pairs rightly together, wrongly together and wrongly apart;
  - "NAME is really N different people." for each of their people who mixes several lives;
  - "NAME has only part of a life." for each of their people who holds some, but not all, of any
    life's entries, once each and in the board's order;
  - last, "Some unsorted entries belong with others." if any unsorted entry shares a life with any
    other entry, with no entry named and no count;
  - a badge on each person who has entries, which says Merged, Split or Right as those lines do.
- Before the close, a student learns nothing of the solution beyond those counts and lines. Two
  solutions that agree on them look the same to the student, in everything that their browser
  receives.
- If the tutor keeps marks back, a student gets none of that until the close. Nor is that mark in
  their lists of exercises, or in the average that they see.
- The order in which the tutor wrote the entries gives nothing away. Students get them by date.
- A student's work is hidden from classmates until the exercise closes. After that, classmates see
  it only if it was handed in.
- No student is sent a classmate's average.

### Entries and people
- Each entry belongs to at most one person.
- A student's work has one place for each of the exercise's entries, and every sorted entry's person
  is listed, once.
- Every exercise has a solution, and each of its entries describes exactly one of its lives.
- A person's possible birth years are the overlap of all their entries' years.
- No entry has someone born after it was written.
- No child's baptism allows a parent born fewer than 12 years before it.
- An entry shows its person alive in its year. A child's baptism shows that only for the year before.
- A person is impossible if their entries' birth years don't overlap, or they have two baptisms, two
  entries in one year's census, two burials, or an entry that isn't a burial and shows them alive in
  a year after their burial's. Two marriages are allowed, since widows remarried. So is any number
  of children's baptisms and of entries as a sponsor or witness, and neither is their own baptism.
- An impossible person always gets a warning, which names two entries that can't both be theirs.
  A possible person never gets one.
- An exercise opens only if the tutor's own lives are all possible.
- No mark hangs on a toss-up. An exercise doesn't open if two entries read alike, and a third entry
  belongs with just one of them. One that's already open or closed carries on as it is.
- Two entries read alike if they have the same kind and years, and each name, place and wording is
  the same as its counterpart, apart from case, spaces and punctuation.
- While an exercise is open or closed, its entries and its solution don't change.
- A closed exercise never opens again, since its solution is out.
- The sample and saved exercises keep their entries, numbers, warnings and marks in a new release.

### Work and marks
- Only a student changes their own work, and only while they're in the class and the exercise is
  open. Nothing is accepted from the closing time on.
- Handing in is final: work that has been handed in never changes. Nobody's work is ever deleted.
- Nothing is deleted or handed in unseen. If a draft, a life, an entry, a person or the work has
  changed on another device, the press is refused, and works once the screen has caught up.
- Marking compares only which pairs of entries are together. Names, letters and order don't count.
- The mark is the pairs that both the student and the tutor put together, out of the pairs that
  either did, rounded down.
- A student gets 100% exactly when they grouped the entries as the tutor did.
- "Wrongly merged" lists something exactly when some pair is wrongly together, and "Wrongly split"
  exactly when some pair is wrongly apart.
- An average is made only from that student's handed-in work in that class, and agrees with the
  marks on that work.

## Other rules that a user would notice

- A tutor can invite a student, and is told that the invitation was sent. They see that student
  under People only once the student joins one of their classes. Inviting an address that has an
  account is refused, which tells the tutor that it has one.
- Any tutor can invite again someone who was invited as a student and hasn't accepted, so as to mend
  their name. That replaces the name, and mails them a new link in place of the old one.
- People says which accounts are disabled.
- Within a year, entries go: baptism, marriage, census, child's baptism, sponsor or witness, burial.
- In whether two entries read alike, punctuation is what Unicode calls that, and also the marks ʼ, \`
  and ´, which get typed for an apostrophe. Characters that aren't shown count as spaces.
- A child's baptism whose latest year of birth isn't at least 12 before its year is refused with "A
  parent must be born at least 12 years before the baptism.", even if that birth is after the entry.
- A person gets each warning at most once, in this order: no year of birth, two baptisms, one census,
  and then these two.
  - "Entries A and B are both burials, and nobody is buried twice." names their two lowest-numbered
    burials, lower first.
  - "Entry B is from YEAR, but entry A has them buried in YEAR." names their lowest-numbered burial,
    and the lowest-numbered entry that isn't a burial and shows them alive in a later year. Each YEAR
    is that entry's own.
- A warning doesn't stop a move or a hand-in.
- Under their birth years, a possible person with entries has "Buried YEAR, aged X to Y", or with no
  burial "Last known alive in YEAR, aged X to Y", for the latest year that an entry shows them alive
  in. Y is YEAR less their earliest birth year. X is YEAR less their latest, less one for a birthday
  still to come, and never below 0. If the two are equal, it's "aged X".
- "Lives at a glance" is above the people on the board, on marked work and on the true lives, once
  someone has an entry. It follows each move, and draws only on what its page already shows. It can
  be folded away, and is open again on the next visit.
  - Each person with entries has a row, in the page's order, and unsorted entries have none. Pressing
    a row brings that person into view.
  - The rows share one labeled scale, which covers all the exercise's birth years and entries.
  - A row has the birth years, a line on to the YEAR above, and each entry's icon and number at its
    year. Entries never hide each other. An impossible person's row has only its entries, and says
    "Can't fit".
- An entry that's left unsorted is marked as a person by itself.
- Work that wasn't handed in by the close is marked for its author and the tutor, but is left out
  of the class's results.
- In a student's lists of exercises, handed-in work has "You've handed this in, and got N%", or just
  "You've handed this in" while its mark is kept back.
- On a class's page, the tutor has "Average N% over K exercises" under each student's name, in order
  of name, and a student has "Your average is N% over K exercises" under the title. For one, they
  end "over 1 exercise", and with no mark that the reader may see, the line is "No marks yet".
  - Each mark is the whole percentage on the marked work, and counts equally, whether its exercise
    is open or closed. The average is rounded down.
  - A mark of 0% counts. Work that wasn't handed in doesn't, even after the close.
  - A mark that's kept back counts in the tutor's figure at once, so the tutor and the student can
    see different averages until that exercise closes.
  - These lines, and those in the lists, follow each hand-in.
- Students are listed by name, on the class's page and in Class results. A letter with a fada or
  another accent goes as the plain letter, and case doesn't count. If names tie, the older account
  is first.
- If current students of a class share a name, apart from case, accents and spacing, its tutor sees
  each one's email address under that name: on the class's page, in Class results and above their
  work. The question before removing one is "Remove NAME (ADDRESS) from the class?"
  - No other student's address is on those pages, and students see classmates by name alone.
  - Punctuation makes a name different, but straight and curly apostrophes or quotes count as the
    same, and so do a hyphen and a dash.
  - On a page that's already open, an address comes or goes within a few seconds of someone joining
    or being removed.
- The tutor can look at any of their students' work at any time. They see each merged or split life
  by name, with where its entries are, as students do after the close.
- After the close, students see the class's results, and each classmate's mark and notes.
- An account can try 60 class codes at once, and then one a minute. A restart clears the count.
- A removed student drops out of the results. Their work and their average come back if they join
  again, which they can do until the tutor changes the code.
- A tutor who is disabled or made a student gets their classes back when they're restored, apart
  from any that were given away. To those they're a stranger, who can join as a student with the
  code until the new tutor changes it.
- Under People, an admin can give such a class to any tutor or admin who can sign in, including
  themselves, after a confirmation. Someone who hasn't accepted their invitation can't sign in. It's
  refused, with the reason, if by then the class has a tutor who is neither disabled nor a student,
  or if the new tutor is one of its current students.
- A class's new tutor can do all that the old one could, with drafts and solutions too.
- A tutor is warned that closing an exercise gives away another if that one is a draft or open, is in
  any class that they teach, and at least two of this one's entries each read alike with one of its
  entries. For each, newest first, the line is "Closing this gives away the answer to “TITLE” in
  CLASS, which hasn't closed."
- Those lines are in the confirmation of closing, and at the top of the tutor's pages of an open
  exercise that has a closing time. They never stop a close. If the check for copies fails, the
  confirmation says so.
- An open exercise can go back to a draft only until a student makes a move. After that, the tutor
  can copy it to a new draft. Only a draft can be deleted.
- Opening an exercise opens its draft as last saved, even from a screen that hasn't caught up.
- A move from a screen that still shows an earlier opening is refused, unless that entry and its
  number are unchanged.
- A closing time can't be set in the past or once the exercise has closed, and a copy has none.
- A person who loses their last entry disappears, unless the student gave them a name or a note.
- A hand-in needs at least one sorted entry.
- An exercise has 2 to 60 entries, and its years run from 1600 to 2000. A student has up to 100 people.
- Entries are ranked as confused by how many wrong pairs they were in, over the whole class. The
  results also show the six pairs that the most students got wrong.
- At any width from 320 up, each count and mark in Class results is whole, on one line, and in view
  without scrolling sideways. So is each "born YEARS" and "can't fit" in an entry's Give to… menu.
  Long names wrap, there and in the other menus.
