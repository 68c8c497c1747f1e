# Reviews

## 2027-01-09, of a74590c

I ran the built server, and used it by its routes and in Chromium. Besides what's below, I tried these, and found nothing wrong:
- 72 random hand-ins of 2 to 60 entries, six students at a time. The marks, and the averages after a `kill -9`, agreed with a separate model.
- A stranger asking for an exercise, a tutor inviting an invited admin again, joining with an invited address, and two accounts in one browser.
- Double presses, dragging to each person, moves while offline, a reload while typing, and an exercise that's taken back or closed under an open page.
- Closing times that are half typed, past, at a change of the clocks or in 9999, and one that comes after a restart.
- The largest draft with the longest text, 60 people on the board, the chart of 400 years at widths from 320 to 2,400, and extreme ids for people.

### Bugs, worst first

1. **An exercise opens although two entries differ only in spacing, so its mark is a toss-up.**
   - Input: two lives, with every entry named "Mary". One has a baptism of 1851 (born 1851), and a census of 1901 (born 1850–1855) that says `Wife, aged 50.` The other has a baptism of 1854 (born 1854), and the same census, typed as `Wife,aged 50.` Press **Open to the class**.
   - Right: it's refused with "Entries 3 and 4 read alike…", as it is when the second is typed with two spaces after its comma. NOTES.md says, under the rules that always hold, that an exercise doesn't open if two entries "read alike, apart from case and spacing" and a third belongs with just one.
   - Seen: it opened, with no warning. A student who handed in 1, 3 and 2, 4 got 100%, and one who handed in 1, 4 and 2, 3 got 0%. The names `Mary McCarthy` and `Mary Mc Carthy` do the same.

2. **Students whose names have a fada are listed out of order.**
   - Input: Ann, Áine, Éamon, Órla, Séamus, Sinéad, Tom, Úna and Zoe are among a class's students. The tutor opens the class's page, and an exercise's results.
   - Right: Áine, Ann, Éamon, Órla, Séamus, Sinéad, Tom, Úna, Zoe. NOTES.md and the ticket both say "in order of name", and these are ordinary names at an Irish center. The results table gives this order once its Name heading is pressed.
   - Seen: both pages have Ann, Sinéad, Séamus, Tom, Zoe, Áine, Éamon, Órla, Úna. The class's page can't be sorted another way.

3. **Try it out changes a tutor's grouping when the draft is edited in another tab.** Nothing that's saved is harmed.
   - Input: in a draft of the sample, under **Try it out**, give entries 1 (Baptism 1851) and 5 (Marriage 1874) to one person. In a second tab, change that marriage's year to 1884.
   - Right: the person keeps that marriage, or the trial starts again. The tutor never gave them any other entry.
   - Seen: with no notice, the person now has Baptism 1851 and Marriage 1882, which is the Coomeen Mary's.

### For the owner to decide

README.md or NOTES.md names most of these gaps. I tried each, and each could hurt someone.
- **A second account gets a second try.** Ann made another account, also called Ann, and joined with the class's code. Its hand-in got 84% and "Person C is really 2 different people." She then got 100% as herself, which counts in her average. Marks aren't kept back unless the tutor asks. Should they be?
- **Two students with one name can't be told apart** on the class's page. It showed "Ann" twice, with different averages, and each has a Remove button. Should it show their addresses?
- **Some copies get no warning.** One tutor closed the sample while another had it open, and a student of both could read the answer. A copy of a closed exercise also opened in the very class that had seen its solution. Should opening it warn the tutor?
- **Other toss-ups still open.** Bug 1's exercise also opens if the two entries differ only by a last period, or by `O'Shea` and `O’Shea`. And two identical marriages that have no other entries can be one life or two: putting them together got 100% in one exercise, and 0% in another that looked the same.
- **A class's code goes on working** until the tutor changes it. A removed student joined again at once. Someone who joined after a close could read the classmates' handed-in work and marks, from which they could work out averages.
- **An admin can take any class,** by demoting its tutor, taking the class and restoring them. The tutor's list of classes was then empty.
- **A mark that's kept back makes two averages.** Ann saw 50% over 2 exercises while her tutor saw 66% over 3, and neither page says why. This is the open question in NOTES.md.
- **A late baptism can't be set.** A life with a burial in 1880 and a child's baptism in 1882 keeps its exercise from opening.
