# Reviews

## 2027-01-08, at 228c2ad
I found no wrong register, lost answer or leak between families. There are three small bugs, all in what a form shows. The people and dates below are those of the ticket's cases, starting on March 1, 2027.

### What I tried
- **The built server:** a visitor, a stranger and a leader answering or skipping for a child, repeated requests, and two edits of the ages from one screen. Then eight families answering and skipping at once, about 8,000 times, while the server was killed and restarted. Nothing that it accepted was lost, and every register that I read kept to its places and numbers.
- **Odd input:** names with accents, markup and control characters, addresses in mixed case, bad time zones, and the years 0 and 9999.
- **Mail:** a relay that was down over a crash, and then refused 11 of 19 addresses. The other eight got theirs within seconds.
- **Size:** 200 children in 28 daily activities for a year. No call took over 0.6 s.
- **The page:** a tab left open over midnight, a no while offline, changing the date during a slow skip, a phone, and a register of 134 in print.

### Bugs, worst first
1. **Canceled sessions make a form up to six screens long on a phone.**
   - Input: Climbing runs daily from March 3, 2027 to March 2, 2028, with 1 place. Cy says yes for Ivy, and opens the home screen at 390 by 844. The leader cancels July 19 to August 31, and later chooses "Cancel what's left".
   - Right: the form stays short. The ticket says that a long series fits a short form on a phone, and NOTES.md that a form shows the first five rows of each list.
   - Seen: it grows from 342 to 990 pixels, and then to 5,220. Each canceled date is written under "Canceled" and again under "If restored", with no way to fold either, and Yes and No come after them. A weekly series for a year, all canceled, takes 1,019.
2. **A form doesn't say which year's session was skipped.**
   - Input: Climbing runs daily from March 3, 2027 to March 3, 2028. Cy says yes for Ivy, and skips March 3, 2028.
   - Right: Cy can tell that Ivy may take part in two days' time, and isn't coming a year later. The ticket shows "Not coming" for the skipped date alone.
   - Seen: the form is headed "Mar 3", and has both "Mar 3 to Mar 2, May take part" and "Mar 3, Skipped by cy, Not coming". Neither row has a year.
3. **Yes and No look disabled after a skip or an undo.**
   - Input: in Chromium, Cy says yes for Ivy, and then skips a session or undoes a skip.
   - Right: the buttons look as they did, since Cy can still answer.
   - Seen: both fade, and stay faded a minute later and after a visit to another screen, until a reload. They still work.

### For the owner to decide
I saw each of these. They follow from choices or gaps that README.md or NOTES.md names, so I haven't counted them as bugs.
- **A child can undo a parent's skip.** Ann and Theo, 15, say yes, and Ann skips March 10. Theo undoes that and may take part. Only a no keeps him out, and that blocks the other dates before he's 16 too.
- **A leader can overrule their own child's skip, or skip for one who decides alone.** Theo says yes and skips March 31, when he's 16. Ann, a leader who has said yes, sets the ages to 12 and 18, undoes his skip, skips March 24 and sets them back. He may then take part on March 31, and is "Not coming" on March 24. README.md's list of what leaders are trusted with doesn't have this.
- **A skip outlasts a wrong account.** Theo's account skips March 17, and a leader unlinks it. Theo joins from another address and says yes. March 17 is still skipped in Theo's name.
- **A skip carries over to a different activity.** Cy skips March 10, and nobody has answered. The leader edits Climbing into a one-day Canoe trip on that date. Cy says yes to the trip, and Ivy is "Not coming".
- **The birthday list can say "May take part" of a skipped session.** Theo says yes to a one-day trip on March 24 with no limit, and skips it. His form says "Not coming", and the list says that from March 24 he "May take part".
- **Nobody can skip for someone who decides alone and has no account.**
- **In a very large club, a child can't be marked as having left.** With 200 children queued in 28 daily activities for a year, that's refused with "a change can write at most 67108864 bytes (max_change_bytes)…". Nothing warns a leader who is nearing that size. A no was still saved.
- **A clock that's set back a day can leave a place empty.** With 1 place, Ivy is ahead of Jon. Cy says no on March 4, and the clock goes back to March 3. That day has Ivy blocked, and Jon still Reserve 1.
- **The two limits in README.md, which the owner has already accepted, are real.** A leader got round Theo's no by saying no herself, raising the ages and then saying yes. A parent answered as a 17-year-old from a second address.
