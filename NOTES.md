# Notes

## Open questions
None.

## Rules that must always hold
| Who | May see | May do |
|-|-|-|
| A visitor | Nothing | Sign in, or ask for a new password |
| A clerk | Every desk, form, answer, history and seat change | Answer for the desks that they sit at |
| A coordinator | That, and email addresses | That too, and keep the desks and forms, invite and seat clerks, and retire stamps |
| An admin | The same | That too, and give roles |

1. A stamp is retired only when every desk that handles the form has answered, and none gives a reason of its own. That has to be so before the change that retires it, which does nothing else to the form.
2. A circle of referrals blocks nothing. Nor does a referral to a desk that has no need.
3. Only someone who sits at a desk gives, changes or takes back its answer. Nobody else can get rid of one, even by taking the desk off the form or deleting the form.
4. A newly saved reason stops a retirement from an older screen.
5. Only a coordinator retires a stamp or brings it back, and nothing else about a form changes while its stamp is retired.
6. Only a coordinator changes the desks, who sits at them, or a form's details. Nobody seats themselves. A clerk only puts a desk on a form by naming it, and it then has to answer too.
7. A form has at least one desk, and a referral names another desk on the same form.
8. Every change to a form is recorded with its time, under the name of whoever made it, and that history is never changed.
9. Someone whose account is disabled, or whose invitation is withdrawn, loses their seats and can't be given one.
10. No desk is taken off a form, and no form is deleted, without an explanation in the form's history.
11. No seat is given or lost without a line that says when, who did it and whose seat it was, and nobody can change that line. That includes seats lost by disabling an account, withdrawing an invitation or deleting a desk.
12. The app can be released as README.md says, and the release starts on data that's already saved.
13. A form's title never changes while an answer of any kind stands on it.
14. No desk is renamed without a line that says when, who did it, the old name and the new. Nobody can change that line, and it stays when the desk is deleted.
15. A person's name never changes, so a history keeps its authors' names. No new one looks like another account's, even one that's invited or disabled.
16. A batch is saved whole or not at all, even in a crash, and changes no form that its confirmation or preview didn't show.
17. A batch does nothing that the same person couldn't do one form at a time, and leaves each form with the same answers and lines of history.
18. An import makes just the changes that its preview showed, all of them or none.
19. Pasting the same rows again, straight after they're saved, changes nothing and adds no line.
20. No paste is saved that has a tab inside a cell.
21. No pasted row changes a form whose title differs from its own by a circled, raised or lowered digit.
22. No invisible character makes a new name or title read as another's, or a blank count as text.

## Other rules
- The screens are in English. Names and reasons can be typed in Japanese.
- Nobody joins without an invitation.
- An address is only invited again under exactly the same name, and keeps its seats. For another name, the invitation has to be withdrawn, which frees the address and the name. A refused invitation sends no mail, and the last link still works. If the relay refuses the mail, only the server's log says so.
- A history says which details were changed, but only keeps the old value of a title.
- A form's page has the newest 100 lines of its history, and links to the rest, which come 100 at a time.
- A desk's page lists its seat changes and its renames together, newest first, with no email addresses. A line keeps the names that both people had at the time. An action that changes no seat or name adds no line, and nothing is listed from before such lines were kept.
- If an answer was saved while its desk had a name other than today's, even in its case alone, the desk's card says "answered as" that name, and the spreadsheet's last column has it. That goes for retired stamps too. A rename by an earlier build isn't known, so an answer from before one counts as saved under the name that the desk had at the upgrade. Its line in the history has the true name.
- A rename changes no form, and stops no retirement.
- A deleted form's history is under "Deleted forms", and a deleted desk's seat changes and renames are under "Deleted desks". A desk that an earlier build deleted is listed there without its name.
- A person can sit at several desks, and a desk can have several people. They share one answer, and none of them overwrites another's unseen.
- The answers of someone whose account is disabled stand. Enabling it again doesn't give their seats back.
- There's no limit on how often a clerk answers, since one could refuse a real reason.
- A reason has a ground, such as a national law, and can't be blank. Every ground blocks a retirement alike.
- An edit that changes a fixed title is refused whole. The other details can still be edited, and the title can be again once every answer has been taken back.
- Retitling a silent form needs no explanation, and a single answer is taken even if the form was retitled after its clerk last saw it.
- A form with both a reason and a silent desk counts as having an objection, and not as waiting.
- Any change to a form since the coordinator saw it stops their retirement once, even if the stamp can still go.
- A reason that arrives after the retirement is refused. A coordinator can bring the stamp back, and has to say why. The answers then stand as they were, so it's ready again at once.
- A form may have a day to answer by, which ends at midnight in Japan and can't be set in the past. Late answers are taken, and silence never counts as an answer.
- A name, a title, a reason or an explanation counts as blank if none of it can be seen, as with a zero-width space. U+FFF9 to U+FFFC and the hair space, U+200A, count as invisible wherever that does. Any that an earlier build saved stay as they are.
- No two people or desks have the same name, and no two forms the same title, whatever their case, the width of their letters, the length of their spaces or any invisible characters. Two that an earlier build let in can stay, and either of two such invitees can be invited again.
- A new name or title is refused if it has any of Unicode's direction controls, and the message says to type it afresh. Reasons, notes and explanations may have them. A name or a title that an earlier build saved with one can still be used as it is.
- In a name or a title, a circled, raised or lowered digit or number never counts as a plain one, or as one in another of those styles. So 11, 1①, ⑪ and 1¹ all differ, and ㎡ looks like m² but not m2. Other characters count as their plain forms, as Ⅱ does as II, ⑴ as (1) and Ⓐ as A.
- An admin who is added at a start gets the first free name of "Admin", "Admin 2" and so on.
- A coordinator can take a silent desk off a form, or delete a form whose desks are all silent, and has to say why. As when a stamp is brought back, that can't be blank or over 1,000 characters. "Deleted forms" shows the explanation, though an earlier build's deletions have none.
- A desk that a referral brought in stays on the form when that referral is changed.
- A desk can't be taken off a form while another desk names it, or deleted while it's on a form.
- The map, the desks' counts and the overview's lists leave out retired stamps. The list of forms and the spreadsheet have them.
- On a form's page, the silent desks that nobody waits on share one small card. A map of over ten desks has them in two columns, where their names stay full size.
- The list beside the map says on how many forms each referral is made. A map of up to ten desks also has that count on the arrow, if it's from 2 to 999 and has a place that no other arrow or count touches. A larger map leaves its counts to the list.

### Batches
- A batch imports, answers or retires up to 1,000 forms, and says how many it changed. A larger one is refused whole.
- A refused batch names each form that stopped it, and says why. Those lose their ticks. The other ticks stay, and so does whatever was typed or pasted.
- A tick stays through a search, a change of page and any change to its form, though not a reload or a move to another screen, and the confirmation shows the form as it was when it was ticked.
- A desk's page lists its answer on each form under review, with those that it has yet to answer first. A search finds the forms that have each of its words in their title or in the desk's reason.
- Someone who sits at a desk can give the ticked forms one answer, or take their answers back. The confirmation quotes each reason that would go. A form that already has that answer gains no line, and isn't counted as changed.
- Those answers are refused if a form was retired, deleted or retitled since it was ticked, or lost the desk, even if that has been undone. They're also refused if the desk's own answer now differs. Other desks' answers don't stop them.
- A coordinator can only tick a form that's ready. Any change to it since then refuses the retirements, whose confirmation adds up the forms a year.

### Importing
- A coordinator pastes rows with tabs between the cells, and a cell with a line break in quotes. Quotes round a whole cell are dropped, and any others stay. Empty rows and spaces around a cell are ignored. A line break in a title becomes a space.
- A tab inside a cell refuses the whole paste, even if the cell holds nothing else. The message names the row where that cell starts, and says to look for a stray quote.
- The headings are Form, one or more of Desk, and optionally Note, Forms a year and Answer by, spelled just so and in any order. Any other is refused, and so is a second of any but Desk. A paste of updates alone still needs a Desk heading, though that column can be empty. A column with no heading has to be empty.
- A desk is found by any name that looks like its own, and is never created. Of two that an earlier build let in, only the exact name finds one.
- A number may have wide digits, and commas between its thousands, as in 1,800. Any other comma, as in 1,5 or 0,800, is the row's problem. A day reads 2027-03-01 or 2027/3/1.
- The preview saves nothing. It has every problem, by the spreadsheet's row: an unknown desk, a title that looks like an earlier row's, or whatever would stop the form being added singly. Any problem blocks the import.
- A row whose title looks like a saved form's updates that form, which keeps its title's spelling. Of two that an earlier build let in, only the exact title finds one. A title that a form used to have finds nothing.
- A direction control in a title is its row's problem, unless that's exactly a saved title. One in a Desk cell is ignored, like any invisible character.
- A filled Note, Forms a year or Answer by cell replaces what's saved, and an empty cell or a missing column leaves it alone. A desk that's in the row and not on the form is put on it, silent. The form's other desks stay, so the row needn't name any.
- Such a row is checked like a new one, even if its form is retired. A day that has passed is only a problem if it differs from the saved day.
- The preview marks it "To be updated", with each old and new value and each desk to be asked, and the pasted title too if that's spelled differently. A row that would change nothing is "already listed", and so is a retired form's, which blocks nothing. If that row differs, the preview says that its stamp is retired.
- New and updated forms count toward the 1,000 together, and the message afterwards gives both numbers. A saved form's row doesn't count if it changes nothing or has a problem.
- An updated form gains one line for its details, if they change, and then one for each desk that's asked.
- Confirming is refused if any row would now do something other than what the preview showed, or replace a different old value. Any other change since the preview stands, and doesn't stop it.
