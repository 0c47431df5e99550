# Notes
A *coming* session is one that's today or later, even if it's canceled. An *outside leader* is a leader who isn't in the child's family. Someone *has a say* in a session if their answer is needed on its date.

## Rules that must always hold

### Who may see and do what
- **A visitor** can only join, sign in or reset a password.
- **Someone who has just joined** can register a child, or accept an invitation to their own address. They see no activities until they have a child in the club.
- **A parent** sees their own children and nobody else's, gives their own answers for them, and invites the child or another parent.
- **A young person** sees their own record and nobody else's, and gives their own answers.
- **A leader** sees every child. Only a leader confirms a registration, changes an activity, or sets the ages or the places. Being a leader gives no right to answer.
- **An admin** is a leader who can also give out roles.
- Nobody answers, skips or undoes a skip on another person's account, or for a child outside their family.

### Consent
- Below the first age, a child needs a parent's yes. From that birthday they need a parent's yes and their own. From the second they need only their own, and a parent's yes or no stops counting. Each session goes by the child's age on its date.
- A no from anyone who has a say blocks the session. One parent's yes is enough, and silence is never a yes.
- A yes ends when its account is disabled or unlinked, or its child is marked as having left. It counts for no session from that day on, and nothing revives it.
- Once anyone has answered, what the activity is, which ages it's for, and where and when it runs, can't be rewritten or deleted.

### The past
- Each answer, skip and undo stays in the child's record, with who made it and when, and an answer has the club's date too. A change of mind is a new answer.
- A change of the ages, a birth date, a child's membership or their linked accounts applies from the day that it's made. The history of the ages is never rewritten.
- A day that has ended goes by what was on record when it ended. Its skips never change. In an activity that anyone has answered, nor does who was on the register, their age, their status, whose answer was given or missing, or the places and reserve numbers. Only names follow corrections.

### Skips
- A coming session is skipped exactly when someone who has a say in it has a standing skip. The child then may not take part, and has no place or reserve number in it.
- Each skip is its maker's own, and nobody else can undo it. Making or undoing one takes a say in that session, and changes no other session, for any child.

### Places
- No session lets in more children than it has places, or any child who is out of range or lacks complete consent.
- While a child stays on the register with complete consent and no skip, they never lose their place, and nobody passes them in the queue.
- No place is empty while a reserve is waiting for it.
- A full session never stops anyone answering.
- A family learns their own child's place or reserve number, or else how many places are left, and nothing else about other children.

### Families
- Only an outside leader can make a change of the ages that lifts a block or a skip on a child, in any coming session. That holds if the session would then only be waiting for an answer, and if the child has left or is out of range. A young person who is a leader is in their own family.
- Only its family or a leader can change or remove a pending registration.
- Once a child is confirmed, only an outside leader can change their details, mark them as having left, take them back or unlink an account. So nobody in the family gets round a no by making the child younger, closing their forms or removing whoever said it.
- Only an outside leader can disable an account that's in a family, or that was invited to it and is still listed, even if the invitation has ended. So nobody can lock a relative out.
- Nobody is put in a family by someone else. They register the child, or accept an open invitation from a parent or an outside leader. A child never has more than five open, and one that has ended never works again.
- A child has at most one account of their own, and that account is never also a parent's.

## Other rules that a user would notice

### The club
- The ages start at 12 and 16, and can be from 1 to 25. If they're equal, the decision passes straight from parent to child.
- Once the club has an activity, a new time zone is refused if its date at that moment differs from the club's. It can be tried at another hour.
- If a family has the club's only leader, whatever needs an outside leader waits until an admin appoints another.
- At a phone's width of 390 pixels no screen scrolls sideways, and long text wraps and can be read in full.

### Children and their families
- A child can be up to 25 when they're registered. A parent can have ten registrations pending, and can't register the same name twice.
- A leader is warned if a pending child has another's name or birth date, and can confirm their own child.
- Someone born on February 29 has their birthday on March 1, in a year that has no such day.
- A child is on the register of every session that they're in range for, from the day that they're confirmed until the day before they're marked as having left. They're on it again from the day that they're taken back. Nobody can answer while they're out.
- Leaders and everyone in a family see its answers and its linked addresses. Parents still see those of someone who decides alone.

### Invitations
- An invitation needs an address that's all ASCII, and isn't the sender's own. It shows the name that the child had when it was sent.
- It lasts two weeks, unless its sender or an outside leader cancels it. All of a child's invitations go when the child leaves, or an account is unlinked from them.
- It ends once its sender couldn't send it, even if they're then enabled or made a leader again. For the rest of the two weeks it's listed as needing a new one, which can go to the same address.
- A parent can try to send 50 invitations a day, and a leader any number. A restart begins the count again.

### Activities
- An activity is one day, or runs daily or weekly for up to a year. It can't begin in the past, and a past session can't be canceled or restored.
- Until someone has answered, a leader can edit or delete an activity, even if it has been skipped. That changes its past sessions too.
- An activity may have a youngest age, an oldest, or both, each from 0 to 25 and inclusive. The youngest can't be above the oldest. Every family in the club sees the range.
- Forms, who has a say, counts, reminders and birthday warnings go only by the sessions that a child is in range for. With none coming, there's no form, and an answer is refused with the reason. Earlier answers count again if a corrected birth date brings the child back into range.

### Answers and forms
- One answer covers every session, including a canceled one that's restored. Someone can give it, and change it any number of times, while they have a say in a coming session. So a child can answer before the birthday from which they're asked, and it counts from that birthday.
- An answer is refused if its sender has given another since their screen was drawn. Saying the same thing again counts as another, and goes in the record.
- Someone whose yes has ended counts as not having answered, even if they'd said no before it. Their form asks again, and gives the first thing that ended it.
- A no or a skip goes on counting while its account is disabled, and when its child returns. It doesn't count while its account is unlinked, and counts again if they're linked again in the same role.
- A form names a coming birthday that brings the child into the range, or that takes them out of it by the last session.
- A form whose coming sessions are all canceled stays, marked as canceled, below the others.
- A form lists its skipped sessions apart from the rest. It shows the first five rows of each list, and any that follows a birthday, until it's asked for more. It prints them all.

### Skips
- Anyone who has a say can skip a coming session that has the child on its register, even if someone else has, or the form hasn't been answered. Any other date is refused with the reason. Answering again or a cancellation doesn't end a skip.
- While its maker has no say on that date, a skip can't be undone, and is only shown in the child's record. It counts again if their say returns.
- A skipped session shows "Not coming" and each person whose skip counts, in the order that they skipped, on the form and the register. The child is counted apart. If a no blocks it, the no is shown and counted instead, and the skip can still be undone.
- The form warns before a skip gives up a place or a reserve number. A skip or an undo is refused if, since the screen was drawn, that session has had another, or what would be given up has changed.

### Places
- An activity may have 1 to 500 places, which each session has afresh. Each session has its own queue, which carries on while it's canceled.
- A child joins the back of a queue when they're on that register with complete consent and no skip, whatever brought that about. They leave when that stops, and can only rejoin at the back. Repeating a yes, or a second parent's yes, moves nobody.
- If one change brings in several children, the older goes first, and then whoever was registered first.
- The first in a queue have the places. The rest are numbered reserves, and move up as soon as someone ahead leaves. They're counted apart from those who may take part and from missing answers, and a register lists them last, in order.
- A form shows the child's place or reserve number for each session, even a canceled one, or else how many places are left.
- A leader can set, change or remove the limit at any time, and it applies from that day. A number is refused if it would take a place from a child in any coming session, and the refusal gives the lowest that would be accepted. With no limit, every child with complete consent and no skip has a place, so if over 500 have one, no limit can be set.
- When a change moves a child from reserve to a place, each account in their family that isn't disabled gets one mail for that child and activity, with the dates gained. Raising or removing the limit counts. A place that's gained in a canceled session causes no mail, then or when it's restored.

### Reminders and birthday warnings
- Reminders go out when a leader asks, at most once a day for each activity. One that reaches nobody doesn't use up that day's.
- A session that's canceled, blocked or skipped causes no reminder or count of answers to give. A canceled one causes no birthday warning either.
- A permission counts as current if today's answers would allow it on the eve of the birthday, even if the activity hasn't begun, or that birthday also brings the child into its range. The birthday list also has the next year's other birthdays that change whose answer counts.
- Birthday warnings go by consent alone, and not by skips or places. For an activity with a limit they say "Consent complete", which promises no place.

### Data from earlier releases
- If the release kept no former records, its past days show what it showed. The yeses of an account that it disabled, and that still is, end at the upgrade. An account that was still unlinked, or a child who was still out, comes back with no yes.
- If it let one person undo another's skip, a skip that was undone stays undone, and a day that had passed by the upgrade stays skipped even if the skip's maker had no say. A child whom the upgrade brings into a queue joins its back.
- If it revived invitations, one ends at the upgrade if its sender can't send it then, or is a parent who has been disabled since. Of the rest, a child keeps the newest five, and only the newest for their own account.
