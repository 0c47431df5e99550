# Notes

## Open questions
The brief is silent on these. Each says what the app does today.

- **With two parents, must both say yes?** One parent's yes is enough, and any parent's no blocks.
- **Is an activity one day or several?** It can be one day, or run daily or weekly for up to a year. One answer covers every session, and each session goes by the child's age on its own date. That's how a birthday can leave a permission incomplete.
- **When is the birthday of someone born on February 29?** On March 1, in a year that has no such day.
- **Can a child answer before the birthday from which they're asked?** Yes, if a session falls on or after it. That answer only counts from the birthday.
- **Do parents still see the answers of someone who decides alone?** Yes, though they have no say.
- **How does the club know that an account is really the child's?** The app can't tell who reads an email address, so a parent or a leader could invite a second address of their own. The family and the leaders see every linked address, and a leader can unlink one.

## Rules that must always hold

### Who may see and do what
- **A visitor** can only join, sign in or reset a password.
- **Someone who has just joined** can register a child, or accept an invitation to their own address. They see no activities until they have a child in the club.
- **A parent** sees their own children and nobody else's, gives their own answers for them, and invites the child or another parent.
- **A young person** sees their own record and nobody else's, and gives their own answers.
- **A leader** sees every child, confirms registrations, lists activities and sets the two ages. Being a leader gives no right to answer.
- **An admin** is a leader who can also give out roles.

### Consent
- Nobody can answer on another person's account, or for a child outside their family.
- Below the first age, a child needs a parent's yes. From that birthday they need a parent's yes and their own. From the second, they need only their own.
- The answers that are needed follow the child's age on the date of the session.
- A no from anyone whose answer is needed blocks the activity.
- A parent's answer, yes or no, stops counting on the birthday when the child decides alone.
- Silence is never a yes.
- An answer is never rewritten or erased. A change of mind is a new answer.
- Once anyone has answered, what the activity is, and where and when it runs, can't be rewritten or deleted.

### Families
- Only a leader can confirm a registration, change an activity or set the ages.
- Once a child is confirmed, only a leader from outside their family can change their birth date or unlink an account. So nobody gets round a no by making a child younger or removing whoever said it.
- Nobody is put in a family by someone else. They register the child, or accept an invitation.
- A child has at most one account of their own, and that account is never also a parent's.
