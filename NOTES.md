# Notes

## Open questions about the spec

None.

## Rules that always hold

### Who may do what
- Anyone may create an account, and is then a student. Only an admin makes someone a tutor, disables
  or enables an account, or deletes an invitation.
- Only a tutor starts a class, and only its tutor changes it or its exercises. Other tutors and
  admins are strangers to it, and a stranger sees nothing of it but what a handover needs.
- A student joins a class only by themselves, with its code. Only its tutor removes them, and a
  tutor is never a student of their own class.
- **Handovers.** A class changes hands only by an admin, and only while its tutor is disabled or a
  student. That changes no entry, solution, work or mark, nor its code, students or closing times.
  - While it has such a tutor, an admin sees its title and that tutor's name under People. After a
    confirmation, they can give it to any tutor or admin who can sign in, including themselves.
    Someone who hasn't accepted their invitation can't sign in.
  - It's refused, with the reason, if by then the class has a tutor who is neither disabled nor a
    student, or if the new tutor is one of its current students.
  - The new tutor can do all that the old one could, with drafts and solutions too.
  - A tutor who is restored gets back the classes that weren't given away. To the others they're a
    stranger, who can join as a student with the code.
- **Addresses.** Nobody is sent another person's email address, except an admin, who sees everyone's
  under People, and a tutor, who sees those of their own current students there.
  - A class's page and its results are often shown to the room, so they have an address only for its
    tutor, and only if that student shares a name with another current student. It's under the name
    there and above their work, and in the question "Remove NAME (ADDRESS) from the class?" On an
    open page, it comes or goes within a few seconds of someone joining or being removed.
  - Names are the same if they differ only in case, accents, spacing, a straight or curly apostrophe
    or quote, or a hyphen for a dash. Any other punctuation makes them different.

### What stays hidden
- Students see nothing of an exercise while it's a draft, and never receive a warning about copies.
- The tutor's solution (the lives, whom each entry describes, and the tutor's notes) is hidden from
  students until the exercise closes. Before that, a student who has handed in gets only the marks
  below. Two solutions that agree on those look the same in everything that their browser receives.
  - their mark, and their counts of pairs rightly together, wrongly together and wrongly apart;
  - "NAME is really N different people." for each of their people who mixes several lives;
  - "NAME has only part of a life." for each of their people who holds some, but not all, of any
    life's entries, once each and in the board's order;
  - last, "Some unsorted entries belong with others." if any unsorted entry shares a life with any
    other entry, with no entry named and no count;
  - a badge on each person who has entries, which says Merged, Split or Right as those lines do.
- **Marks that are kept back.** If the tutor keeps marks back, a student gets none of those until
  the close. Their lists of exercises say just "You've handed this in", and the average that they
  see leaves that mark out. It counts in the tutor's figure at once.
- The order in which the tutor wrote the entries gives nothing away. Students get them by date.
- A student's work is hidden from classmates until the exercise closes. After that, students see the
  class's results, and a classmate's work, with its mark and notes, only if it was handed in.
- No student is sent a classmate's average.

### Entries and people
- Each entry belongs to at most one person. A student's work has one place for each of the
  exercise's entries, and every sorted entry's person is listed, once.
- Every exercise has a solution, and each of its entries describes exactly one of its lives.
- A person's possible birth years are the overlap of all their entries' years.
- No entry has someone born after it was written, and no child's baptism allows a parent born fewer
  than 12 years before it.
- An entry shows its person alive in its year. A child's baptism shows that only for the year before.
- A person is impossible if their entries' birth years don't overlap, or they have two baptisms, two
  entries in one year's census, two burials, or an entry that isn't a burial and shows them alive in
  a year after their burial's. Two marriages are allowed, since widows remarried. So is any number
  of children's baptisms and of entries as a sponsor or witness, and neither is their own baptism.
- An impossible person always gets a warning, which names two entries that can't both be theirs.
  A possible person never gets one.
- An exercise opens only if the tutor's own lives are all possible.
- No mark hangs on a toss-up. An exercise doesn't open if two entries read alike, and a third entry
  belongs with just one of them.
  - Two entries read alike if they have the same kind and years, and each name, place and wording is
    the same as its counterpart, apart from case, spaces and punctuation.
  - Punctuation is what Unicode calls that, and also the marks ʼ, \` and ´, which get typed for an
    apostrophe. Characters that aren't shown count as spaces.
- While an exercise is open or closed, its entries and its solution don't change. A new release keeps
  its numbers, warnings and marks, even if that release wouldn't have opened it.
- A closed exercise never opens again, since its solution is out.

### Work and marks
- Only a student changes their own work, and only while they're in the class and the exercise is
  open. Nothing is accepted from the closing time on.
- Handing in is final: work that has been handed in never changes. Nobody's work is ever deleted.
- Nothing is deleted or handed in unseen. If a draft, a life, an entry, a person or the work has
  changed on another device, the press is refused, and works once the screen has caught up.
- Marking compares only which pairs of entries are together. Names, letters and order don't count.
  The mark is the pairs that both the student and the tutor put together, out of the pairs that
  either did, rounded down. So it's 100% exactly when they grouped the entries as the tutor did.
- "Wrongly merged" lists something exactly when some pair is wrongly together, and "Wrongly split"
  exactly when some pair is wrongly apart.
- An average is made only from that student's handed-in work in that class, and agrees with the
  marks on that work.

## Other rules that a user would notice

### Accounts and classes
- A tutor can invite a student, and is told that the invitation was sent. Inviting an address that
  has an account is refused, which tells the tutor that it has one.
- Any tutor can invite again someone who was invited as a student and hasn't accepted, so as to mend
  their name. That replaces the name, and mails them a new link in place of the old one.
- People says which accounts are disabled.
- An account can try 60 class codes at once, and then one a minute. A restart clears the count.
- Students are listed by name, on the class's page and in Class results. A letter with a fada or
  another accent goes as the plain letter, and case doesn't count, but a space does. If names tie,
  the older account is first.
- A removed student's work and average come back if they join again.

### Exercises
- Within a year, entries go: baptism, marriage, census, child's baptism, sponsor or witness, burial.
- A child's baptism whose latest year of birth isn't at least 12 before its year is refused with "A
  parent must be born at least 12 years before the baptism.", even if that birth is after the entry.
- Opening an exercise opens its draft as last saved, even from a screen that hasn't caught up.
- Only a draft can be deleted. An exercise can be copied to a new draft at any stage, and the copy
  has no closing time.
- For each exercise that a close would give away, newest first, the tutor is told "Closing this
  gives away the answer to “TITLE” in CLASS, which hasn't closed." Those lines are in the
  confirmation of closing, and at the top of the tutor's pages of an open exercise that has a
  closing time. They never stop a close. If the check for copies fails, the confirmation says so.

### Sorting
- A person gets each warning at most once, in this order: no year of birth, two baptisms, one census,
  and then these two.
  - "Entries A and B are both burials, and nobody is buried twice." names their two lowest-numbered
    burials, lower first.
  - "Entry B is from YEAR, but entry A has them buried in YEAR." names their lowest-numbered burial,
    and the lowest-numbered entry that isn't a burial and shows them alive in a later year. Each YEAR
    is that entry's own.
- A warning doesn't stop a move or a hand-in, but a hand-in needs at least one sorted entry.
- Under their birth years, a possible person with entries has "Buried YEAR, aged X to Y", or with no
  burial "Last known alive in YEAR, aged X to Y". Y is YEAR less their earliest birth year. X is YEAR
  less their latest, less one for a birthday still to come, and never below 0. If the two are equal,
  it's "aged X".
- A person who loses their last entry disappears, unless the student gave them a name or a note.
- A move from a screen that still shows an earlier opening is refused, unless that entry and its
  number are unchanged.
- "Lives at a glance" is above the people on the board, on marked work and on the true lives, once
  someone has an entry. It follows each move, and draws only on what its page already shows. It can
  be folded away, and is open again on the next visit.
  - Each person with entries has a row, in the page's order, and unsorted entries have none. Pressing
    a row brings that person into view.
  - The rows share one labeled scale, which covers all the exercise's birth years and entries.
  - A row has the birth years, a line on to the YEAR above, and each entry's icon and number at its
    year. An impossible person's row has only its entries, and says "Can't fit".

### Marks and results
- An entry that's left unsorted is marked as a person by itself.
- The tutor can look at any of their students' work at any time. They see each merged or split life
  by name, with where its entries are, as students do after the close.
- Work that wasn't handed in by the close is marked for its author and the tutor, but is in neither
  the class's results nor an average.
- In a student's lists of exercises, handed-in work has "You've handed this in, and got N%".
- On a class's page, the tutor has "Average N% over K exercises" under each student's name, and a
  student has "Your average is N% over K exercises" under the title. For one, they end "over 1
  exercise", and with no mark that the reader may see, the line is "No marks yet". A mark of 0%
  counts, and so does one in an exercise that's still open. These lines, and those in the lists,
  follow each hand-in.
- Each count and mark in Class results stays on one line, and so does each "born YEARS" and "can't
  fit" in an entry's Give to… menu. Long names wrap, there and in the other menus.
