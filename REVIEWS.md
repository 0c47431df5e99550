# Reviews

## 2027-01-08, at 228c2ad
I found no wrong register, lost answer or leak between families. There are three small bugs, all in what a form shows. The people and dates below are those of the ticket's cases, starting on March 1, 2027.

### What I tried
- **The built server:** a visitor, a stranger and a leader answering or skipping for a child, repeated requests, and two edits of the ages from one screen. Then eight families answering and skipping at once, about 8,000 times, while the server was killed and restarted. Nothing that it accepted was lost, and every register that I read kept to its places and numbers.
- **Odd input:** names with accents, markup and control characters, addresses in mixed case, bad time zones, and the years 0 and 9999.
- **Mail:** a relay that was down over a crash, and then refused 11 of 19 addresses. The other eight got theirs within seconds.
- **Size:** 200 children in 28 daily activities for a year. No call took over 0.6 s.
- **The page:** a tab left open over midnight, a no while offline, changing the date during a slow skip, a phone, and a register of 134 in print.

### Bugs, worst first
1. **Canceled sessions make a form up to six screens long on a phone.**
   - Input: Climbing runs daily from March 3, 2027 to March 2, 2028, with 1 place. Cy says yes for Ivy, and opens the home screen at 390 by 844. The leader cancels July 19 to August 31, and later chooses "Cancel what's left".
   - Right: the form stays short. The ticket says that a long series fits a short form on a phone, and NOTES.md that a form shows the first five rows of each list.
   - Seen: it grows from 342 to 990 pixels, and then to 5,220. Each canceled date is written under "Canceled" and again under "If restored", with no way to fold either, and Yes and No come after them. A weekly series for a year, all canceled, takes 1,019.
2. **A form doesn't say which year's session was skipped.**
   - Input: Climbing runs daily from March 3, 2027 to March 3, 2028. Cy says yes for Ivy, and skips March 3, 2028.
   - Right: Cy can tell that Ivy may take part in two days' time, and isn't coming a year later. The ticket shows "Not coming" for the skipped date alone.
   - Seen: the form is headed "Mar 3", and has both "Mar 3 to Mar 2, May take part" and "Mar 3, Skipped by cy, Not coming". Neither row has a year.
3. **Yes and No look disabled after a skip or an undo.**
   - Input: in Chromium, Cy says yes for Ivy, and then skips a session or undoes a skip.
   - Right: the buttons look as they did, since Cy can still answer.
   - Seen: both fade, and stay faded a minute later and after a visit to another screen, until a reload. They still work.

### For the owner to decide
I saw each of these. They follow from choices or gaps that README.md or NOTES.md names, so I haven't counted them as bugs.
- **A child can undo a parent's skip.** Ann and Theo, 15, say yes, and Ann skips March 10. Theo undoes that and may take part. Only a no keeps him out, and that blocks the other dates before he's 16 too.
- **A leader can overrule their own child's skip, or skip for one who decides alone.** Theo says yes and skips March 31, when he's 16. Ann, a leader who has said yes, sets the ages to 12 and 18, undoes his skip, skips March 24 and sets them back. He may then take part on March 31, and is "Not coming" on March 24. README.md's list of what leaders are trusted with doesn't have this.
- **A skip outlasts a wrong account.** Theo's account skips March 17, and a leader unlinks it. Theo joins from another address and says yes. March 17 is still skipped in Theo's name.
- **A skip carries over to a different activity.** Cy skips March 10, and nobody has answered. The leader edits Climbing into a one-day Canoe trip on that date. Cy says yes to the trip, and Ivy is "Not coming".
- **The birthday list can say "May take part" of a skipped session.** Theo says yes to a one-day trip on March 24 with no limit, and skips it. His form says "Not coming", and the list says that from March 24 he "May take part".
- **Nobody can skip for someone who decides alone and has no account.**
- **In a very large club, a child can't be marked as having left.** With 200 children queued in 28 daily activities for a year, that's refused with "a change can write at most 67108864 bytes (max_change_bytes)…". Nothing warns a leader who is nearing that size. A no was still saved.
- **A clock that's set back a day can leave a place empty.** With 1 place, Ivy is ahead of Jon. Cy says no on March 4, and the clock goes back to March 3. That day has Ivy blocked, and Jon still Reserve 1.
- **The two limits in README.md, which the owner has already accepted, are real.** A leader got round Theo's no by saying no herself, raising the ages and then saying yes. A parent answered as a 17-year-old from a second address.

## 2027-01-08, at 1777d70
This one looked where the review above didn't. I found five small bugs, three of them only on a phone. I found no lost answer, no leak between families, and no child let in without consent. The code hasn't changed, so the three bugs above are still open.

### What I tried
- **Upgrades:** data saved by the releases at 686079d, 50a9027 and 10bf670, over a real midnight, then opened by this one, added to and crashed. Past days, places and reserve numbers stayed as each had shown them.
- **The data folder:** a log that was cut short, emptied or had a bit flipped, a folder that was linked or missing, and a second server on it. It refused to start, or logged that it had dropped a torn end, and the link worked. I couldn't try `out/backup`, since `stet deploy` needs a tool that wasn't installed.
- **Accounts:** changing and resetting a password, inviting a taken address or an admin's, ADMIN_EMAIL naming a member or a disabled admin, and unusual addresses. An open screen stops showing what's private when its user is disabled, unlinked or demoted.
- **The leader's screens, in Chromium:** double clicks, Back during a confirmation, abandoned dialogs, and editing an activity while it's answered. Also signing out or reloading between a slow yes and a no, a shared browser, other languages and zones, and long text on a phone.
- **Size:** 503 children and 300 coming activities, all limited. An answer took about 0.1 s, a change of the ages 0.9 s, and the slowest screen 5 s.

### Bugs, worst first
1. **A link in an activity's place pushes No off a phone's screen, and leaves just Yes.**
   - Input: a leader lists an activity whose place is `https://maps.example.com/place/Outdoor+Centre/@54.4609,-3.0886,17z/data=3m14b14m63m51s0x487c`. A parent opens the home screen at 390 by 844.
   - Right: both answers and the child's status are on the screen. The place is within its 120 characters, and the ticket asks for a form that fits a phone.
   - Seen: the page is 769 pixels wide. Under "What's your answer?", Yes fills the card, and No begins at pixel 385. The status is off the screen too. They can only be reached by scrolling sideways.
2. **Setting a new club's time zone can keep its children off that day's register.**
   - Input: a new club, at 4:30 PM on March 1 in Los Angeles, which is March 2 in UTC. A leader confirms Ivy, sets the zone to America/Los_Angeles, and lists a quiz for 6:30 that evening.
   - Right: Ivy is on the register, and Cy has a form. NOTES.md puts a child on every register from the day that they're confirmed.
   - Seen: Children says that Ivy is "In the club", but the register says "No children are in the club on this day", and Cy has "nothing to answer". The next day, March 1's register is still empty.
3. **Enabling an account revives its invitations beside those that replaced them.**
   - Input: Cy invites a wrong address as Ivy, and four others as parents. A leader disables Cy, invites Ivy's right address and four other parents, and enables Cy.
   - Right: NOTES.md allows a child five open invitations, and the app otherwise refuses a second one for the child's own account.
   - Seen: ten are open, two of them as Ivy. The wrong address accepts and becomes Ivy's account. Ivy is then refused with "This child already has an account of their own."
4. **On a phone, the addresses on a child's page are cut off.**
   - Input: Ivy's account is ivy.robinson@students.example.com. A leader opens her page at 390 by 844.
   - Right: the whole address. NOTES.md says that leaders and the family see every linked one, and README.md relies on leaders checking them there.
   - Seen: "Young person · ivy.robinson@student…", with no way to see the rest on that page.
5. **On a phone, a skip's date runs off the record of answers.**
   - Input: Cy Robinson skips March 10 of "Wednesday climbing club" and undoes that. A leader opens the child's page at 390 by 844.
   - Right: the line wraps, so the record shows which session it was.
   - Seen: it stays on one line, which ends at pixel 516, with the date off the screen. The whole page then scrolls sideways, and the bottom bar moves out of view.

### For the owner to decide
I saw each of these. An owner could have wanted them, so I haven't counted them as bugs.
- **One click on Disable can cost a child every place.** With 1 place, Ivy is ahead of Jon. A leader presses Disable beside Cy, and then Enable. Cy says yes again, and Ivy is Reserve 1 from March 3 to 31. Nothing asks first or says that yeses will end, as unlinking and leaving do. "Make admin" doesn't ask either.
- **A slip in the number of places can't be taken back.** With one reserve, a leader saves 10 in place of 1. The lowest limit is then 2.
- **A child's page doesn't say that an account is disabled.** It lists Theo as usual, and his form says "Waiting for Theo", though he can't sign in. A reminder for a child whose only parent is disabled reaches nobody.
- **The record doesn't say whether a parent or the child answered.** If a father and son are both Sam Lee, the father's yes is recorded as "Sam Lee said yes", while the form says "Waiting for Sam Lee". A parent chooses their own account's name, so any parent can cause this.
- **The record can't tell two activities with one title apart.** A leader cancels Climbing and lists it again elsewhere, as the app advises. Di's yes to the first and no to the second read as a change of mind about "Climbing".
- **Someone can join with an address that can never be invited.** josé@example.com gets an account, but inviting it is refused with "must be an email address".
- **A day from the release at 686079d can show consent that wasn't there.** Bo's no blocked Maya that day, and he was unlinked the next day, before the upgrade. That day's register now has her allowed, as that release had shown it.
