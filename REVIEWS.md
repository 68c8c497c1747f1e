# Reviews

## 2027-01-09, of a74590c

I ran the built server, and used it by its routes and in Chromium. Besides what's below, I tried these, and found nothing wrong:
- 72 random hand-ins of 2 to 60 entries, six students at a time. The marks, and the averages after a `kill -9`, agreed with a separate model.
- A stranger asking for an exercise, a tutor inviting an invited admin again, joining with an invited address, and two accounts in one browser.
- Double presses, dragging to each person, moves while offline, a reload while typing, and an exercise that's taken back or closed under an open page.
- Closing times that are half typed, past, at a change of the clocks or in 9999, and one that comes after a restart.
- The largest draft with the longest text, 60 people on the board, the chart of 400 years at widths from 320 to 2,400, and extreme ids for people.

### Bugs, worst first

1. **An exercise opens although two entries differ only in spacing, so its mark is a toss-up.**
   - Input: two lives, with every entry named "Mary". One has a baptism of 1851 (born 1851), and a census of 1901 (born 1850–1855) that says `Wife, aged 50.` The other has a baptism of 1854 (born 1854), and the same census, typed as `Wife,aged 50.` Press **Open to the class**.
   - Right: it's refused with "Entries 3 and 4 read alike…", as it is when the second is typed with two spaces after its comma. NOTES.md says, under the rules that always hold, that an exercise doesn't open if two entries "read alike, apart from case and spacing" and a third belongs with just one.
   - Seen: it opened, with no warning. A student who handed in 1, 3 and 2, 4 got 100%, and one who handed in 1, 4 and 2, 3 got 0%. The names `Mary McCarthy` and `Mary Mc Carthy` do the same.

2. **Students whose names have a fada are listed out of order.**
   - Input: Ann, Áine, Éamon, Órla, Séamus, Sinéad, Tom, Úna and Zoe are among a class's students. The tutor opens the class's page, and an exercise's results.
   - Right: Áine, Ann, Éamon, Órla, Séamus, Sinéad, Tom, Úna, Zoe. NOTES.md and the ticket both say "in order of name", and these are ordinary names at an Irish center. The results table gives this order once its Name heading is pressed.
   - Seen: both pages have Ann, Sinéad, Séamus, Tom, Zoe, Áine, Éamon, Órla, Úna. The class's page can't be sorted another way.

3. **Try it out changes a tutor's grouping when the draft is edited in another tab.** Nothing that's saved is harmed.
   - Input: in a draft of the sample, under **Try it out**, give entries 1 (Baptism 1851) and 5 (Marriage 1874) to one person. In a second tab, change that marriage's year to 1884.
   - Right: the person keeps that marriage, or the trial starts again. The tutor never gave them any other entry.
   - Seen: with no notice, the person now has Baptism 1851 and Marriage 1882, which is the Coomeen Mary's.

### For the owner to decide

README.md or NOTES.md names most of these gaps. I tried each, and each could hurt someone.
- **A second account gets a second try.** Ann made another account, also called Ann, and joined with the class's code. Its hand-in got 84% and "Person C is really 2 different people." She then got 100% as herself, which counts in her average. Marks aren't kept back unless the tutor asks. Should they be?
- **Two students with one name can't be told apart** on the class's page. It showed "Ann" twice, with different averages, and each has a Remove button. Should it show their addresses?
- **Some copies get no warning.** One tutor closed the sample while another had it open, and a student of both could read the answer. A copy of a closed exercise also opened in the very class that had seen its solution. Should opening it warn the tutor?
- **Other toss-ups still open.** Bug 1's exercise also opens if the two entries differ only by a last period, or by `O'Shea` and `O’Shea`. And two identical marriages that have no other entries can be one life or two: putting them together got 100% in one exercise, and 0% in another that looked the same.
- **A class's code goes on working** until the tutor changes it. A removed student joined again at once. Someone who joined after a close could read the classmates' handed-in work and marks, from which they could work out averages.
- **An admin can take any class,** by demoting its tutor, taking the class and restoring them. The tutor's list of classes was then empty.
- **A mark that's kept back makes two averages.** Ann saw 50% over 2 exercises while her tutor saw 66% over 3, and neither page says why. This is the open question in NOTES.md.
- **A late baptism can't be set.** A life with a burial in 1880 and a child's baptism in 1882 keeps its exercise from opening.

## 2027-01-09, a second review, of 934228f

The code is as it was for the review above, so its bugs stand. I used the built server, by its routes and in Chromium, and looked where that review hadn't. I found three small bugs in the page, and no wrong mark, leak, panic or loss of saved work. These showed nothing wrong:
- 568 random people on real boards, with all six kinds of entry. Their birth years, warnings and ages agreed with a separate model, as did eight tables of confused entries.
- 29 students sorting at once, with 30 pages open and 600 earlier hand-ins. The slowest move took 0.1 s. Moves made just after a `kill -9` were saved in order after the restart.
- Saved files that were cut short, missing, linked, replaced while in use, or opened by a second server. The server either had all the work, or refused to start or to save.
- Old and withdrawn links, a change of password, two admins demoting each other at once, and a demotion, a removal or a session's end under an open page.
- The pages that the server draws, as a stranger and as a student, Back after signing out, and markup in a student's notes.
- Two tabs editing one entry, a change during a drag or a confirmation, sorting by keyboard, a slow network, oddly typed years, and the largest hand-in and deletion.

I couldn't try out/backup, since `stet deploy docker` doesn't run with this copy of Stet.

### Bugs, worst first

1. **On a phone, the class's results show numbers in pieces.**
   - Input: the sample is open. Ann has begun, and Bo hands in all 16 entries as one person. The tutor opens **Class results** on a phone. For the marks, have Bo hand in the right answer instead.
   - Right: each count of wrong pairs reads as one number, and each mark can be read. The spec has the tutor see the entries most often confused, and the owner's tickets ask for other pages to work on a phone.
   - Seen: at widths from 320 to 412, a count of 15 is a "1" with a "5" on the line below. At 360, the Students table also cuts off its marks until it's scrolled sideways, so 100% shows as "10" and a sliver.

2. **On a phone, one long name pushes every "can't fit" out of the Give to… menu.**
   - Input: in the sample, give entries 1, 2 and 3 to three people. Call the first `Denis Sullivan's daughter from Gortnagree, married twice`, which is within the 60 characters allowed. In a window 390 wide, press **Give to…** on entry 5.
   - Right: Person C has "can't fit" beside it, and the others have their birth years, as they do when the first is called `The weaver's daughter`.
   - Seen: the menu shows only the names, even for Persons B and C, until it's scrolled sideways. With a name of 40 characters, it has "born 18" and "can'". The warning still comes after the move.

3. **Details can't be saved once the exercise has closed under a changed closing time.**
   - Input: shortly before an exercise's closing time, the tutor opens **Details**, types a later time and a new introduction, and presses **Save** just after it has closed. A close from another tab does the same.
   - Right: the time is refused, and the tutor can then save the introduction, which may be changed at any stage.
   - Seen: the time's field has gone, so it can't be put back, yet every Save is refused with "It has already closed, so it can't be given more time." Cancel throws away the new introduction.

### For the owner to decide

- **Make admin takes one press, with no question.** On People it's next to Make tutor and Disable. An admin can demote any other, including the one who pressed it. Removing a student does ask first. Should this?
- **Lives can share a name,** which is likely where everyone is a Mary Sullivan. With all five called that, the exercise opened. After the close, each entry had "Really Mary Sullivan", and a student read "Person A merges Mary Sullivan (entry 1) and Mary Sullivan (entry 2)." The names can't be changed by then. Should opening it warn the tutor?
- **Nobody can change their name once they've joined.** The first admin is always "Admin", so a class that's started as README.md describes says "Taught by Admin".
- **Any tutor can read the sample's solution,** by starting from the sample in a class of their own. That includes one who is a student in a class where it's open.
