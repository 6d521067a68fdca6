# Reviews

## 2027-01-08, at 9539e51
I found two bugs. Neither breaks a claim.

### What I tried
All of it ran on the built server, by its calls or in Chromium.
- A visitor and a clerk at coordinators' calls, repeated and disabled invitations, two admins who demote each other at once, and restarts with other values of ADMIN_EMAIL.
- Pastes with odd quotes, numbers, days and Japanese titles, and generated notes quoted as a spreadsheet does. The same paste twice, from two coordinators at once, and with the server killed as it saved.
- Retiring, editing and answering from older screens, a reload with typing unsaved, one clerk at two desks, and searches in Japanese.
- The map with 9 and 32 desks, on a phone and while answers changed. 3,000 forms in the pages, and 10,000 with the longest reasons on the server, where the slowest query took under 2 seconds.

### Bugs
**1. Two ditto marks in a paste lose one form, and give its desks and number to another.** The desks are Tax, Water and Housing, and | stands for a tab. Kondo pastes this, where `"` means "as above":

    Form|Note|Desk|Forms a year
    Refund|Blue paper|Tax|1800
    Lease|"|Housing|12
    Parking|"|Water|40

- **Right:** three forms, with Lease at Housing and 12 a year. NOTES.md says that only quotes round a whole cell are dropped, "and any others stay". The text could also be read as one cell of two lines, so reporting a problem would do too, as already happens with one such mark or three.
- **Seen:** the preview has no problem, and offers "Add 2 forms". Parking isn't added. Lease is saved with Water, 40 a year and the note "Housing|12", a line break and "Parking". Housing is never asked, so the stamp could go without its answer. The preview does show these values, but only as an ordinary row to be added.
- **If the forms are already listed,** the same paste replaces Lease's note with that text, changes its 12 to 40 and asks Water. Parking's row is ignored, and Lease's old note is kept nowhere.
- A note that begins with a quote, such as `"Blue paper`, likewise swallows every row down to one that ends with a quote, such as `seal 1/2"`.

**2. Invisible characters let a new name look exactly like another's.** Abe sits at Tax, and has saved a reason on Refund. Kondo, a coordinator, invites a second address under the name U+202E, `ebA`, U+202C. Those two characters can't be seen, and make the letters between them run from right to left.
- **Right:** the invitation is refused, as it is for Abe with a zero-width space in it. Rule 15 in NOTES.md says that no new name looks like another account's, and a later line adds "whatever … any invisible characters".
- **Seen:** it's accepted, and the name is drawn as "Abe". Kondo seats that account, answers "no need" with it and retires the stamp. The history then reads "Abe gave a reason for Tax", and next "Abe answered that Tax has no need of the stamp". Nothing on the form's page tells the two apart.
- Desks and forms have the same fault. `xaT` between those characters is accepted, and Desks then shows two called Tax. An import takes `esaeL` beside Lease.

### For the owner to decide
README.md or NOTES.md allows each of these, and I saw each happen.
- **Should a history keep the details that were replaced?** It only says "changed the note and the number a year". So one paste of an outdated spreadsheet can overwrite 1,000 notes, which only a backup can bring back.
- **Should letters that look alike across alphabets count as the same?** "Аbe" with a Cyrillic А is invited beside Abe, which does the harm of bug 2. 口ッ力一申請, with kanji in place of katakana, is added beside ロッカー申請.
- **Is it still acceptable that a coordinator can seat a second account of their own?** Under any name, it can replace a desk's reason, and the stamp can then go. This was settled earlier, but NOTES.md no longer mentions it.
- **Should a single answer be refused if its form was retitled meanwhile?** A "no need" meant for Library card was saved after that became Land sale, and Land sale's stamp was retired on it.
- **Should a paste recognize a form's earlier title?** After a form is retitled in the app, pasting the list again adds a second form under the old title.
- **Should there be a limit on answers?** One clerk's script added about 1,700 lines of 1,000 characters in 3 seconds, and they all stay in memory.

### Smaller things
- The map's list has every form of a referral before the next referral. With 3,000 forms on the first, the second count is 60,000 pixels down, and a map of over ten desks has its counts nowhere else.
- If a preview has 1,000 updates and someone then edits a form that it skipped, the confirmation only says that a batch can have up to 1,000 forms. It doesn't name that form.
- A paste reads "1,5" as 15. It takes "１，８００", which the edit dialog refuses.
