# Notes

## Open questions
None.

## Rules that must always hold
| Who | May see | May do |
|-|-|-|
| A visitor | Nothing | Sign in, or ask for a new password |
| A clerk | Every desk, form, answer and history | Answer for the desks that they sit at |
| A coordinator | That, and email addresses | That too, and keep the desks and forms, invite and seat clerks, and retire stamps or bring them back |
| An admin | The same | That too, give roles, and demote or disable another admin |

1. A stamp is retired only when every desk on its form has already answered, and none gives a reason of its own. A circle of referrals blocks nothing, and nor does a referral to a desk that has no need.
2. A newly saved reason stops a retirement from an older screen.
3. Retiring a stamp does nothing else to its form, and nothing about the form then changes until the stamp is brought back.
4. Only someone who sits at a desk gives, changes or takes back its answer. Nobody else can get rid of one, even by taking the desk off the form or deleting the form. A form's title never changes while an answer stands on it.
5. A form has at least one desk, and a referral names another desk on the same form. A clerk only puts a desk on a form by naming it, and it then has to answer too.
6. Nobody joins without an invitation, and nobody seats themselves. Someone whose account is disabled, or whose invitation is withdrawn, loses their seats and can't be given one.
7. Every change to a form, every seat that's given or lost for any cause, and every rename of a desk leaves a line that says when and who did it. A seat's line also says whose seat it was, and a rename's has both names. No line is ever changed, and they stay when their form or desk is deleted.
8. No desk is taken off a form, and no form is deleted, without an explanation in the form's history.
9. A person's name never changes, so a history keeps its authors' names.
10. No new name or title looks like another of its kind, even that of an account that's invited or disabled. No invisible character makes one read as another, or makes a blank count as text.
11. A batch, including an import, makes just the changes that its confirmation or preview showed. It makes all of them or none, even in a crash.
12. A batch does nothing that the same person couldn't do one form at a time, and leaves each form with the same answers and lines of history.
13. Pasting the same rows again, straight after they're saved, changes nothing and adds no line.
14. No paste is saved that has a tab inside a cell, and no row changes a form whose title differs from its own by a circled, raised or lowered digit.
15. The app can be released as README.md says, and the release starts on data that's already saved.

## Other rules
### People and desks
- An address is only invited again under exactly the same name, and keeps its seats. Withdrawing the invitation frees the address and the name. A refused invitation sends no mail, and the last link still works. If the relay refuses a mail, only the server's log says so.
- A person can sit at several desks, and a desk can have several people. They share one answer, and none of them overwrites another's unseen.
- The answers of someone whose account is disabled stand. Enabling it again doesn't give their seats back.
- A desk's page lists its seat changes and renames together, newest first, under the names that people had at the time. An action that changes nothing adds no line.
- Renaming a desk changes no form, and stops no retirement. If an answer was saved under a name other than today's, even in its case alone, the desk's card says "answered as" that name, and the spreadsheet's last column has it. That goes for retired stamps too.
- A desk can't be deleted while it's on a form. Its lines are then under "Deleted desks".

### Forms and answers
- A reason has a ground, such as a national law, and every ground blocks a retirement alike. A form with both a reason and a silent desk counts as having an objection, and not as waiting.
- A desk that a referral brought in stays on the form when that referral is changed.
- A form may have a day to answer by, which ends at midnight in Japan and can't be set in the past. Late answers are taken, and silence never counts as an answer.
- An edit that changes the title of a form with an answer is refused whole. The other details can still be edited, and the title can be once every answer has been taken back.
- A reason that arrives after the retirement is refused. A stamp that's brought back is ready again at once.
- A coordinator can take a silent desk off a form unless another desk names it, and can delete a form whose desks are all silent. Those need an explanation of up to 1,000 characters, and so does bringing a stamp back. A deleted form's history and explanation are under "Deleted forms".

### Text that's blank or looks alike
- A name, a title, a reason or an explanation is blank, and is refused, if none of it can be seen. Invisible characters include the zero-width space, the hair space (U+200A) and U+FFF9 to U+FFFC.
- Names and titles look alike whatever their case, the width of their letters, the length of their spaces or any invisible characters. Most characters count as their plain forms, as Ⅱ does as II, ⑴ as (1) and Ⓐ as A. A circled, raised or lowered number doesn't, so 11, 1①, ⑪ and 1¹ all differ, and ㎡ looks like m² but not m2.
- A new name or title is refused if it has any of Unicode's direction controls, and the message says to type it afresh. Reasons, notes and explanations may have them, and one in a pasted Desk cell is ignored.

### Screens
- The screens are in English. Names and reasons can be typed in Japanese.
- A form's page has the newest 100 lines of its history, and links to the rest, which come 100 at a time.
- The map, the desks' counts and the overview's lists leave out retired stamps. The list of forms and the spreadsheet have them.
- On a form's page, the silent desks that nobody waits on share one small card. A map of over ten desks has them in two columns, where their names stay full size.
- The list beside the map says on how many forms each referral is made. A map of up to ten desks also has that count on the arrow, if it's from 2 to 999 and has a place that no other arrow or count touches.
- A desk's page lists its answer on each form under review, with those that it has yet to answer first. A search finds the forms that have each of its words in their title or in the desk's reason.

### Batches
- A saved batch says how many forms it changed. A refused one names each form that stopped it, and says why. Those lose their ticks. The other ticks stay, and so does whatever was typed or pasted.
- A tick stays through a search, a change of page and any change to its form, though not a reload or a move to another screen. The confirmation shows the form as it was when it was ticked.
- A clerk can give the ticked forms one answer, or take their answers back. The confirmation quotes each reason that would go. A form that already has that answer gains no line, and isn't counted as changed.
- Those answers are refused if a form was retired, deleted or retitled since it was ticked, or lost the desk, even if that has been undone. They're also refused if the desk's own answer now differs. Other desks' answers don't stop them. A single answer is taken even if its form was retitled meanwhile.
- Any change to a form since it was ticked refuses a batch of retirements, whose confirmation adds up the forms a year.

### Importing
- A cell with a line break goes in quotes. Quotes round a whole cell are dropped, and any others stay. Empty rows and spaces around a cell are ignored, and a line break in a title becomes a space. If a cell has a tab, the message names the row where that cell starts, and says to look for a stray quote.
- The headings are spelled just as README.md has them. Any other is refused, and so is a second of any but Desk. A paste of updates alone still needs a Desk heading, though that column can be empty. A column with no heading has to be empty.
- A number may have wide digits, and commas between its thousands, as in 1,800. Any other comma, as in 1,5 or 0,800, is the row's problem.
- A cell finds the desk or the form whose current name looks like it. No desk is ever created. An updated form keeps its title's spelling, and the desks that its row leaves out.
- The preview saves nothing. It has every problem, by the spreadsheet's row: an unknown desk, a title that looks like an earlier row's, or whatever would stop the form being added singly. Any problem blocks the import.
- A listed form's row is checked like a new one, even if the form is retired. It needn't name a desk, and a day that has passed is only a problem if it differs from the saved day.
- The preview marks an update "To be updated", with each old and new value and each desk to be asked, and the pasted title too if that's spelled differently. A row that would change nothing is "already listed", and so is a retired form's, which blocks nothing. If that row differs, the preview says that its stamp is retired.
- New and updated forms count toward the 1,000 together, and the message afterwards gives both numbers. A listed form's row doesn't count if it changes nothing or has a problem.
- An updated form gains one line for its details, if they change, and then one for each desk that's asked.
- Confirming is refused if any row would now do something other than what the preview showed, or replace a different old value. Any other change since the preview stands, and doesn't stop it.

### What earlier builds saved
- Any text that would now be refused stays as it is. Such a name or title can still be used, in a paste or a second invitation too. Of two that look alike, a paste only finds one by its exact spelling.
- Earlier builds kept no seat changes, renames, names of deleted desks or explanations of deletions, so those are missing from their time. An answer from before such a rename counts as saved under the name that its desk had at the upgrade.
- A seat that was given to someone who was already disabled stays listed until it's taken away, or their account is enabled.
