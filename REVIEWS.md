# Reviews

The four bugs below are mended, and so is "1,5" in a paste. The owner has settled each question below as the app stands.

## 2027-01-08, at 9539e51
I found two bugs. Neither breaks a claim.

### What I tried
All of it ran on the built server, by its calls or in Chromium.
- A visitor and a clerk at coordinators' calls, repeated and disabled invitations, two admins who demote each other at once, and restarts with other values of ADMIN_EMAIL.
- Pastes with odd quotes, numbers, days and Japanese titles, and generated notes quoted as a spreadsheet does. The same paste twice, from two coordinators at once, and with the server killed as it saved.
- Retiring, editing and answering from older screens, a reload with typing unsaved, one clerk at two desks, and searches in Japanese.
- The map with 9 and 32 desks, on a phone and while answers changed. 3,000 forms in the pages, and 10,000 with the longest reasons on the server, where the slowest query took under 2 seconds.

### Bugs
**1. Two ditto marks in a paste lose one form, and give its desks and number to another.** The desks are Tax, Water and Housing, and | stands for a tab. Kondo pastes this, where `"` means "as above":

    Form|Note|Desk|Forms a year
    Refund|Blue paper|Tax|1800
    Lease|"|Housing|12
    Parking|"|Water|40

- **Right:** three forms, with Lease at Housing and 12 a year. NOTES.md says that only quotes round a whole cell are dropped, "and any others stay". The text could also be read as one cell of two lines, so reporting a problem would do too, as already happens with one such mark or three.
- **Seen:** the preview has no problem, and offers "Add 2 forms". Parking isn't added. Lease is saved with Water, 40 a year and the note "Housing|12", a line break and "Parking". Housing is never asked, so the stamp could go without its answer. The preview does show these values, but only as an ordinary row to be added.
- **If the forms are already listed,** the same paste replaces Lease's note with that text, changes its 12 to 40 and asks Water. Parking's row is ignored, and Lease's old note is kept nowhere.
- A note that begins with a quote, such as `"Blue paper`, likewise swallows every row down to one that ends with a quote, such as `seal 1/2"`.

**2. Invisible characters let a new name look exactly like another's.** Abe sits at Tax, and has saved a reason on Refund. Kondo, a coordinator, invites a second address under the name U+202E, `ebA`, U+202C. Those two characters can't be seen, and make the letters between them run from right to left.
- **Right:** the invitation is refused, as it is for Abe with a zero-width space in it. Rule 15 in NOTES.md says that no new name looks like another account's, and a later line adds "whatever … any invisible characters".
- **Seen:** it's accepted, and the name is drawn as "Abe". Kondo seats that account, answers "no need" with it and retires the stamp. The history then reads "Abe gave a reason for Tax", and next "Abe answered that Tax has no need of the stamp". Nothing on the form's page tells the two apart.
- Desks and forms have the same fault. `xaT` between those characters is accepted, and Desks then shows two called Tax. An import takes `esaeL` beside Lease.

### For the owner to decide
README.md or NOTES.md allows each of these, and I saw each happen.
- **Should a history keep the details that were replaced?** It only says "changed the note and the number a year". So one paste of an outdated spreadsheet can overwrite 1,000 notes, which only a backup can bring back.
- **Should letters that look alike across alphabets count as the same?** "Аbe" with a Cyrillic А is invited beside Abe, which does the harm of bug 2. 口ッ力一申請, with kanji in place of katakana, is added beside ロッカー申請.
- **Is it still acceptable that a coordinator can seat a second account of their own?** Under any name, it can replace a desk's reason, and the stamp can then go. This was settled earlier, but NOTES.md no longer mentions it.
- **Should a single answer be refused if its form was retitled meanwhile?** A "no need" meant for Library card was saved after that became Land sale, and Land sale's stamp was retired on it.
- **Should a paste recognize a form's earlier title?** After a form is retitled in the app, pasting the list again adds a second form under the old title.
- **Should there be a limit on answers?** One clerk's script added about 1,700 lines of 1,000 characters in 3 seconds, and they all stay in memory.

### Smaller things
- The map's list has every form of a referral before the next referral. With 3,000 forms on the first, the second count is 60,000 pixels down, and a map of over ten desks has its counts nowhere else.
- If a preview has 1,000 updates and someone then edits a form that it skipped, the confirmation only says that a batch can have up to 1,000 forms. It doesn't name that form.
- A paste reads "1,5" as 15. It takes "１，８００", which the edit dialog refuses.

## 2027-01-08, second review, at 5e8569e
I found two more bugs, both in how texts are compared. Neither breaks a claim. The code is as it was for the review above, so that one's bugs still stand.

### What I tried
All of it ran on the built server, by its calls or in Chromium.
- **Text:** which characters Chromium draws with no width, titles with circled and raised digits, 4,000 generated pastes with their columns shuffled, odd numbers and days in the edit dialog, searches with punctuation, and formulas in the spreadsheet.
- **Screens:** Back with a confirmation open or forms ticked, a colleague's save or a retirement while a clerk types, a shared computer, a session or a seat that ends under a dialog, ten tabs, a save during a restart, and other languages and time zones.
- **Accounts and mail:** a coordinator at an invited admin's account, links that were replaced or withdrawn, old sessions, 1,300 people, and a relay that's down, hangs or refuses some addresses.
- **Saved data:** a second server on the same folder, and files that were cut short, damaged, missing, linked or replaced while in use. Each time it kept everything, refused to go on, or logged what it dropped.
- **Size:** 3,000 forms that each have a circle of 40 desks, and 40,000 reasons. No query or batch took a second.

### Bugs
**1. A pasted row overwrites a different form, if a circled digit makes their numbers run together.** Permit 11 has Tax, the note "Blue paper" and 1,800 a year. Kondo pastes a row for another form, sheet ① of Permit 1, where | stands for a tab:

    Form|Desk|Note|Forms a year
    Permit 1①|Water|Green paper|40

- **Right:** Permit 1① is added, and Permit 11 stays as it is. A row only updates a form whose title looks like its own, and NOTES.md lets those differ in case, width, spaces and invisible characters. Nobody reads 1① as eleven, and Japanese forms are often numbered with circled digits.
- **Seen:** the preview has no problem, and offers "Update 1 form". Its row is headed Permit 11, and doesn't show the pasted title. Once it's confirmed, Permit 11 has "Green paper" and 40 a year, and waits on Water. Its old note and number are kept nowhere, and Permit 1① isn't added.
- **If the row has no new details,** it's dropped. With 様式11 saved at Tax, a row for 様式1① at Tax is "already listed", so that form is never reviewed.
- Adding Permit 1① singly is refused with "There's already a form called Permit 11", and a paste that has both 様式2① and 様式21 is blocked. Form 1² is likewise taken for Form 12.

**2. A reason, an explanation, a name or a title can be blank, if it's U+FFFC.** That character stands in for a picture in copied text, and Chromium draws nothing for it. Refund has Tax, Water and Housing. Kondo takes Housing off with just that character under "Why?", and Wada saves it as Water's reason.
- **Right:** both are refused with "That's blank", as Kondo is for a zero-width space. NOTES.md says that a text "counts as blank if none of it can be seen", and rule 10 asks for an explanation.
- **Seen:** both are saved. The history reads `Kondo took Housing off the form, without an answer from it: “”`. Refund is a "Real objection", and Water's reason reads "National law:" with nothing after it.
- A person, a desk and an imported form were each accepted with it as their whole name, which is then drawn as nothing. In a Note cell, it replaces the saved note, where a zero-width space counts as an empty cell.
- **After a name, it makes a double,** against rule 15. A second Abe, a second Tax and a second Refund were accepted, and are drawn just like the first. That Abe then replaced the real one's reason. This does the harm of bug 2 above, with nothing reversed.
- U+FFF9, U+FFFA and U+FFFB also have no width, and are also taken as a reason or inside a name. So is a hair space inside a name, as in Ab, U+200A, e, which is about a pixel wider than Abe.

### For the owner to decide
NOTES.md allows each of these or doesn't say, and I saw each happen.
- **Should a stamp that's brought back be ready again at once?** Kondo brought one back, saying "Tax has a reason to save". Another coordinator's "Tick all the ready ones that match" then retired it again before Tax had saved anything. That confirmation doesn't show that it was brought back, or why.
- **Should a desk leave a form when the referral that brought it in is changed?** Abe named Housing on 1,000 forms in one batch, and then changed them all to "no need". All 1,000 still wait on Housing. It has to answer them, or a coordinator has to take it off each singly, with an explanation.
- **Should a coordinator be told when an invitation can't be delivered?** The invitation succeeds even if the relay then refuses the address, and only the server's log says that it gave up.

### Smaller things
- Inviting someone again also sets their role, and the dialog starts on clerk. So an admin who sent an invited coordinator a new link made them a clerk, with no warning.
- "Disable" under People asks nothing first, though it takes away all of that person's seats, and enabling them doesn't give those back.
- The invitation's mail says "You're invited" and has a link, but doesn't name the app or whoever sent it.
- On a phone, a long web address in a reason makes the history page scroll sideways.
