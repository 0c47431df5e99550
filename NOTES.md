# Notes

## Open questions
None.

## Rules that must always hold

### Who may see and do what
- **A visitor** can only join, sign in or reset a password.
- **Someone who has just joined** can register a child, or accept an invitation to their own address. They see no activities until they have a child in the club.
- **A parent** sees their own children and nobody else's, gives their own answers for them, and invites the child or another parent.
- **A young person** sees their own record and nobody else's, and gives their own answers.
- **A leader** sees every child, confirms registrations, lists activities and sets the two ages. Being a leader gives no right to answer.
- **An admin** is a leader who can also give out roles.

### Consent
- Nobody can answer on another person's account, or for a child outside their family.
- Below the first age, a child needs a parent's yes. From that birthday they need a parent's yes and their own. From the second, they need only their own.
- The answers that are needed follow the child's age on the date of the session.
- A no from anyone whose answer is needed blocks the activity. One parent's yes is enough, and any parent's no blocks.
- A parent's answer, yes or no, stops counting on the birthday when the child decides alone.
- Silence is never a yes.
- A yes ends when its account is disabled or unlinked, or its child is marked as having left. It counts for no session from that day on, and nothing revives it.
- An answer is never rewritten or erased. A change of mind is a new answer.
- An answer carries the time when it was given, and the club's date then. A change of the ages, a confirmation and a leaving are dated the day that they're made, and the history of the ages is never rewritten.
- Once a day has ended, nothing changes who could take part that day in an activity that anyone has answered, or its places and reserve numbers.
- Once anyone has answered, what the activity is, which ages it's for, and where and when it runs, can't be rewritten or deleted.

### Skips
- A child who is shown as "Not coming" may not take part in that session, and has no place or reserve number in it.
- A skip or an undo changes no other session, for any child.
- Nobody can undo another person's skip.
- A coming session is skipped exactly when someone whose no would block it has a standing skip.
- Nobody can skip or undo on another person's account, for a child outside their family, or for a session in which their own answer isn't needed.
- Each skip and undo stays in the child's record, with who made it and when. A past session's never change.

### Places
- No session lets in more children than it has places, or any child who is out of range or lacks complete consent.
- While a child stays on the register with complete consent, and the session isn't skipped for them, they never lose their place, and nobody passes them in the queue.
- No place is empty while a reserve is waiting for it.
- A full session never stops anyone answering.
- A family learns their own child's place or reserve number, or else how many places are left, and nothing else about other children.

### Families
- Only a leader can confirm a registration, change an activity or set the ages or the places.
- No leader's change of the ages lifts a block on a child in their own family, or makes a session stop being skipped for them. That covers any session that's today or later, canceled or not. That goes for a child who has left, or is outside the activity's range, too. A leader from outside the family has to make it.
- Only its family or a leader can change or remove a pending registration.
- Once a child is confirmed, only a leader from outside their family can change their details, mark them as having left, take them back or unlink an account. So nobody in the family gets round a no by making the child younger, closing their forms or removing whoever said it.
- Only a leader from outside a family can disable an account that's in it, or that has an open invitation to it. So nobody in a family can lock a relative out.
- Nobody is put in a family by someone else. They register the child, or accept an invitation from a parent or from a leader outside the family.
- An invitation that has ended never works again, and a child never has more than five open.
- A child has at most one account of their own, and that account is never also a parent's.

## Other rules that a user would notice
- The club trusts its leaders in the ways of favoring their own child that the rules above leave open, including moving them up a reserve list. README.md lists them.
- Leaders vouch for who reads an address. They and the family see every linked one.
- If a family has the club's only leader, whatever needs an outside leader waits until an admin appoints another.
- An activity is one day, or runs daily or weekly for up to a year. One answer covers every session, and each session goes by the child's age on its own date.
- An activity may have a youngest age, an oldest, or both, each from 0 to 25 and inclusive. The youngest can't be above the oldest. Every family in the club sees the range.
- Forms, who has a say, counts, reminders and birthday warnings go only by the sessions that a child is in range for. With none coming, even a canceled one, there's no form, and an answer is refused with the reason. Earlier answers count again if a corrected birth date brings the child back into range.
- A form names a coming birthday that brings the child into the range, or that takes them out of it by the last session.
- Someone born on February 29 has their birthday on March 1, in a year that has no such day.
- A child can answer before the birthday from which they're asked, if a session falls on or after it. That answer only counts from the birthday.
- Changes of mind aren't limited, and each is kept.
- The ages start at 12 and 16, and can be from 1 to 25. If they're equal, the decision passes straight from parent to child.
- A day that has passed keeps who was on each register, their age, their status and whose answer was given or missing. It goes by the ages, the birth date, the linked accounts and the membership on record when it ended. Changes to those apply from the day that they're made. Names follow corrections.
- Once the club has an activity, a new time zone is refused if its date at that moment differs from the club's. It can be tried at another hour.
- A child is on the register of every session that they're in range for, from the day that they're confirmed until the day before they're marked as having left. They're on it again from the day that they're taken back. Nobody can answer while they're out.
- Someone can answer, or change their answer, while they have a say in a session that's today or later, even a canceled one. An answer covers canceled sessions too, if they're restored.
- A form whose coming sessions are all canceled stays, marked as canceled, below the others. Canceled sessions cause no reminders, birthday warnings or counts of answers to give.
- An answer is refused if its sender has given another since their screen was drawn. Saying the same thing again counts as another, and goes in the record.
- Someone whose yes has ended counts as not having answered, even if they'd said no before it. Their form asks again, and gives the first thing that ended it. The yes stays in the record.
- A no goes on counting while its account is disabled, and when its child returns. It doesn't count while its account is unlinked, but stays in the record, and counts again if they're linked again.
- Data from a release that kept no former records shows its past days as that release did. If an account was disabled then and still is, its yeses end at the first start. One that was still unlinked, or a child who was still out, comes back with no yes.
- Everyone in a family sees each other's answers and addresses. Parents still see those of someone who decides alone.
- An invitation lasts two weeks. Once its sender couldn't send it, it has ended, even if they're enabled or made a leader again. For the rest of the two weeks the family is shown that, and a leader in the family still can't disable its invitee. They can send another, to the same address too. All of a child's invitations end when the child leaves, or an account is unlinked from them. Only its sender or a leader from outside the family can cancel it. Nobody can invite their own address.
- In data from a release that revived invitations, one ends at the first start if its sender can't send it then, or is a parent who has been disabled since. Of the rest, a child keeps the newest five, and only the newest for their own account.
- An invitation needs an address that's all ASCII, and shows the name that the child had when it was sent.
- A parent can try to send 50 invitations a day, and a leader any number. A restart begins the count again.
- A child can be up to 25 when they're registered. A parent can have ten registrations pending, and can't register the same name twice.
- A session can be skipped, or its skip undone, if it's today or later and the child is on its register, even if it's canceled or the form hasn't been answered. Any other date is refused with the reason.
- A skipped session shows "Not coming" and each person whose skip counts, on the form and the register, and the child is counted apart. If a no blocks it, the no is shown and counted instead, and the skip can still be undone.
- Each skip is its maker's own. Anyone with a say in a session can skip it, even if someone else has, and it goes by the answers again once no skip counts. Answering again, a cancellation and leaving the club don't end a skip.
- A skip counts while its maker is disabled. It doesn't while they're unlinked, or while the ages or the birth date give them no say on that date, and it counts again if their say returns. Meanwhile it can't be undone, and is only shown in the child's record.
- A skip doesn't fix an activity, so a leader can still edit or delete one that has only been skipped. The child's record keeps the skip.
- In data from a release that let one person undo another's skip, a skip that was undone stays undone, and a day that had passed by the upgrade stays skipped even if the skip's maker had no say. A child whom the upgrade brings into a queue joins its back.
- A skipped session causes no reminder or count of answers to give. Birthday warnings take no notice of skips.
- The form warns before a skip gives up a place or a reserve number. With no limit there's no warning. A skip or an undo is refused if, since the screen was drawn, that session has had another, or what would be given up has changed.
- A form lists its skipped sessions apart from the rest. It shows the first five rows of each list, and any that follows a birthday, until it's asked for more. It prints them all.
- A leader is warned if a pending child has another's name or birth date, and can confirm their own child.
- A leader's change of the ages lifts a block even if the session would then only be waiting for an answer. A young person who is a leader is in their own family.
- A permission counts as current if today's answers would allow it on the eve of the birthday, even if the activity hasn't begun, or that birthday also brings the child into its range. The birthday list also has the next year's other birthdays that change whose answer counts.
- An activity can't begin in the past, and a past session can't be canceled or restored. Until someone has answered, editing or deleting an activity changes its past sessions too.
- Reminders go out when a leader asks, at most once a day for each activity. Nobody is reminded about a session that's already blocked.
- An activity may have 1 to 500 places, which each session has afresh. Each session has its own queue, which carries on while it's canceled.
- A child joins the back of a queue when they're on that register with complete consent and no skip, whatever brought that about. They leave when that stops, and can only rejoin at the back. Repeating a yes, or a second parent's yes, moves nobody.
- If one change brings in several children, the older goes first, and then whoever was registered first.
- The first in a queue have the places. The rest are numbered reserves, and move up as soon as someone ahead leaves. They're counted apart from those who may take part and from missing answers, and a register lists them last, in order.
- A form shows the child's place or reserve number for each session, even a canceled one, or else how many places are left.
- Birthday warnings treat a reserve's consent like anyone else's. For an activity with a limit they say "Consent complete", which promises no place.
- A leader can set, change or remove the limit at any time, and it applies from that day. A number is refused if it would take a place from a child in any session that's today or later, canceled or not, and the refusal gives the lowest that would be accepted. With no limit, every child with complete consent and no skip has a place, so if over 500 have one, no limit can be set.
- When a change moves a child from reserve to a place, each account in their family that isn't disabled gets one mail for that child and activity, with the dates gained. Raising or removing the limit counts. A place that's gained in a canceled session causes no mail, then or when it's restored.
- At a phone's width of 390 pixels no screen scrolls sideways, and long text wraps and can be read in full.
