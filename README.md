# Who Needs This Stamp

A town hall's desks decide together which forms can do without a personal seal. Each desk on a form says that it has no need of the stamp, has a reason of its own, or needs it only because another desk does. The app follows those referrals and draws who is waiting on whom. A coordinator sees the real objections and the empty circles, and retires the stamps that nobody needs. NOTES.md has the rules and the open questions.

    ADMIN_EMAIL=you@example.com ADMIN_PASSWORD=… stet run --watch    # then open http://127.0.0.1:8081

Sign in, add the desks, invite and seat their clerks, and add the forms. Nobody joins by themselves, and `stet run` prints each invitation in place of mailing it. Admins give roles, and can demote or disable each other. It needs Node 22.15 or later.

## Many forms at a time
A batch has up to 1,000 forms, and is saved whole or not at all.
- **To import,** a coordinator chooses "Import forms" in the list of forms, pastes rows from a spreadsheet and confirms the preview. The first row has the headings: Form, one or more of Desk, and optionally Note, Forms a year and Answer by. A paste can have up to 2,000,000 characters, and 10,000 rows below its headings, not counting empty ones. At most 1,000 of those can add or update a form. No cell can hold a tab, even in quotes, since a paste can't tell that from two stray quotes, such as ditto marks, that run cells or rows together.
- **To update,** they paste the list again. A filled cell replaces a listed form's detail, an empty one leaves it, and a desk that's new to the row is asked. A retired form stays as it is.
- **To answer,** a clerk ticks forms on their desk's page, where a search also finds a reason's words.
- **To retire,** a coordinator ticks ready forms in the list of forms.

## What's proved, and what's tested
    stet prove --thorough
    stet test --thorough --scripts    # This also needs Chromium and Python 3.
    slow/release.py                   # This releases the last commit, and starts that on an earlier build's data.
    slow/earlier_data.py              # This starts today's build on earlier data that it would refuse to save.
    slow/long_history.py              # This opens and deletes a form that has 40,000 long lines of history.

The proofs take Stet's store and accounts at their word, and don't cover a call that panics, which saves nothing.

Several rules speak of text that's blank or that looks like another. Which characters count as invisible or as direction controls, and which names look alike, are only tested (src/wording.stet). Look-alike letters from other alphabets, and narrow spaces other than the hair space, can still make two names read the same. And a name that an earlier build saved with a direction control is compared as it was typed, and not as it's drawn.

**Proved for every change,** and also checked as it's saved (src/state.stet):
- No stamp is retired while a desk on its form is silent or has a reason of its own. The form has to be ready beforehand, and retiring it leaves its desks, answers and details alone.
- Only someone who sits at a desk gives, changes or removes its answer.
- Nobody seats their own account, and only an enabled account is given a seat. A coordinator can still invite a second address of their own, and seat that.
- A person's name never changes, and only goes when their invitation is withdrawn, so a history keeps its authors' names. That a withdrawal also removes the account is checked on every call. That it's refused for someone who has signed in is only tested.
- Nobody's new name looks like another account's, even one that's invited or disabled.
- Each seat that's given or lost gets a line that says when, who did it, whose seat it was and whether it was given or lost. Each rename of a desk gets one that says when, who did it and both names. No such line is made up, changed or removed.
- Only a coordinator or an admin retires a stamp or brings it back, changes the desks, the seats or a form's details, gives someone else a name, or takes a desk off a form. A clerk can only put a desk on a form by naming it in a referral, and it starts out silent.
- No desk is taken off a form, and no form is deleted, without an explanation in that form's history.
- A form's title doesn't change while any desk on it has an answer, nor in a change that gives or takes back one.
- A form's details and answers don't change while its stamp is retired.
- A desk that's put on a form exists, and isn't deleted while it's there. A deleted desk's name is kept.
- No new name, title or reason is blank, and nor is the explanation for taking a desk off or deleting a form.
- No new name or title has a direction control, which could draw it backwards.
- Each change to a form adds a line to its history, with the time and whoever made it, and no line is ever changed. A line only counts as a desk's answer if its author sits there. What a line says is only tested, apart from a coordinator's explanation.

**Proved for single changes:**
- An answer is accepted exactly when the clerk sits at the desk, the desk is on the form, the stamp isn't retired, and the desk's saved answer is the one that the clerk saw. A new reason also can't be blank, and a new referral has to name another desk that exists. So an answer is taken even if the form was retitled after the clerk saw it.
- The form then holds the answer that was sent, and no other answer changes (src/answering.stet).
- A coordinator's retirement goes through exactly when the stamp isn't retired yet, every desk has answered "no need" or with a referral, and the form is at the revision that they sent. A revision is the number of lines in the form's history, so any change makes a new one. A circle blocks nothing, and a retirement that comes straight after a saved reason is always refused (src/retiring.stet).
- A stamp is brought back exactly when it's retired, the form is at the revision that was sent, and the explanation isn't blank. Its answers stand.
- Answering, retiring and bringing back change no other form.
- A new form has just the desks that were chosen, an edit saves the details that were sent, and putting a desk on or taking one off leaves the others alone (src/forms.stet). When these are refused is only tested, except for putting a desk on.
- The history has the coordinator's own explanation for bringing a stamp back, taking a desk off or deleting a form.
- Renaming a desk changes no form and no form's history, so it stops no retirement (src/desks.stet).
- A form has a desk, and each referral names another desk on it. That's proved for each call that builds a form, and it's also checked on every change (src/saved_form.stet).
- A coordinator can seat anyone else whose account is enabled, and take any seat away (src/seats.stet).
- However an account is disabled or its invitation withdrawn, it loses all its seats, and it has none when it's enabled again (src/people.stet and src/main.stet). An earlier build could seat someone who was already disabled. Such a seat stays listed until a coordinator takes it away or enables the account.

**Proved for batches,** starting from the ticks or the preview that the server is sent. The rules for every change hold for them too.
- A batch that's refused with a list of the forms that stopped it changes nothing. After any other refusal, the store undoes the whole call.
- A batch of retirements goes through exactly when it has at most 1,000 forms, none twice, each ready and at the revision that was ticked. Each is then retired with one new line, and no other form changes or gains a line. Any form that couldn't go is named (src/retiring.stet).
- A batch of answers is only saved if it has at most 1,000 forms, each still under review, with the title and the desk's answer that were ticked. Any that isn't so is named, and none is if nothing has happened to any of them. Each form then holds the new answer, and no other desk's answer changes. A form that wasn't ticked, or already had that answer, doesn't change or gain a line (src/batch_answering.stet).
- An import adds as many forms as were previewed, each with a previewed form's title and desks, all silent, and one line by the coordinator. It adds or changes no desk (src/importing.stet).
- An import makes every update that was previewed, and no other saved form changes or gains a line. An updated form had the old values that were shown, and now has the new ones. The desks that were shown are put on it, silent. Its title, its other details and its answers stay, and a retired form never changes.
- In the step that compares a row with its form's details, a filled cell replaces a detail and an empty one leaves it. The same cells then have nothing left to change (src/corrections.stet).

These parts of a batch are only tested:
- That a preview matches the paste. That takes in reading its rows and numbers, finding their forms and desks, and listing every change and problem. So it's only tested that a tab inside a cell is refused, and that a row for Permit 1① leaves Permit 11 alone.
- A new form's note, number and day, an update's lines of history, an import's limits, and that pasting the same rows again changes nothing.
- That a valid import or batch of answers is accepted. For answers, that also goes for the count afterwards, and for being stopped by a change that was undone but not by other desks' answers.

**Proved for what's shown,** as far as the server's reply or the groups that a drawing starts from:
- A trail follows the desks' own referrals. Each desk on a form is in just one group, with the reason, the circle, the silence or the "no need" that its referrals lead to (share/trails.stet).
- The overview lists every reason, every circle and every ready form among the stamps still in use, under the right titles and desks, and no others (src/overview.stet). That each comes once, their order and the overview's counts are only tested.
- A form's screen is sent its saved desks and answers with their revision, and is told that it's ready exactly when it is (src/review.stet). It's sent at most 100 lines of history. The rest, such as who is said to have given each answer, is only tested.

**Checked on every change, and not proved:** only an admin makes someone a coordinator or an admin, and no new name of a desk or title of a form looks like another's. That only an admin demotes is only tested.

**Only tested:**
- Everything on the page, including where a drawing puts things and which counts it has room for, and that the page sends the answer that was chosen and the revision that it showed.
- That a confirmation or a preview shows what the page then sends, and that a batch leaves the same lines as single saves. Each kind calls the single save for each form, and src/batches.tests compares the two.
- The counts, the map, the work lists, the spreadsheet, how the saved histories, seat changes and renames are listed and worded, that they can still be found after a deletion, which name an answer is shown to have been given under, days to answer by, and that visitors see nothing.
- When an invitation is refused, that it then sends no mail, and that an admin who is added at a start gets in under the first free name.
- That clerks can't learn email addresses. A scene is played with two different addresses, and every reply to a clerk has to be the same. The compiler also limits which files can look an account up (package.stet).

The scenes include older screens, races, lost replies and crashes. src/model.tests compares the server with a plain model over generated steps, test/large_town.py runs the built server with 2,000 forms, test/large_batches.py sends it the largest batches and pastes, and test/release.sh builds a release.

## Reading the code
- share/answers.stet and share/trails.stet say what the answers add up to. The lemmas about trails are in share/proofs/.
- share/batches.stet has the batches' limits, src/pasting.stet reads a paste, src/corrections.stet says what a row changes in a form's details, and site/src/ticking.stet keeps the ticks.
- src/state.stet has the saved data and its rules, and src/access.stet says who may do what. The other files in src/ export what the screens call. No table is private, since everyone who is signed in may read the whole review.
- site/src/app.stet imports each screen. placing.stet lays the drawings out.
- src/town.tests and src/busy_town.tests set the scenes up. To look at a screen with data in it, give `stet eval src/main.stet` the line `busy_town().coordinator.open_tab("/").screenshot("overview")`.

The page uses Stet's look, data table, zoomable picture, comboboxes, dialogs, menus, toasts and tooltips. It leaves out tabs, since a coordinator compares objections and circles side by side, and shortcuts, since there are few commands and none is frequent. A clerk names a desk in a plain select, which can group those on the form apart from the rest. The ticks aren't the data table's own, which drops a row that leaves the list, when such a form has to stop its batch. A paste is read with `csv`, since the table's clipboard reader splits a quoted cell if another has a bare quote. No part draws graphs, so the drawings are SVG of our own, and a map of over ten desks needs no zooming.

## Putting it online
Stet's pages are experimental, and `stet doc KNOWN.pages` lists their known bugs.

Histories are kept in the server's memory, and nothing limits how often a clerk answers. If someone floods one, the remedy is to disable their account under People. The lines that they've added stay.

For a hosting service, run `stet release --verify --target x86_64-linux-gnu` and then `stet deploy docker`, which adds a Dockerfile and out/backup. Ship everything in out/, and give it these settings. `stet doc DEPLOY BACKUPS` has the rest.
- HOST=0.0.0.0 serves other machines, and PORT is 8080 by default. HOSTS lists the names that people call it by, separated by commas, such as notes.example.com or a router's nas.lan or nas.fritz.box. The server refuses any other, apart from an address or a local name such as localhost.
- STET_BEHIND_PROXY=https says that a proxy in front of it handles TLS. With no proxy, as on a local network, set it to `none`. Passwords and cookies then travel unencrypted.
- DATA is the folder that it saves in, which has to be on a disk that lasts. After the first start, set DATA_THERE=1, so that it won't start empty if that disk is missing. Back it up with `out/backup --from FOLDER --to NEW_FOLDER`, and never with cp. Do that before an upgrade too, since an earlier release may not start on a later one's data, as when that has a seat change, a rename, a deleted form or a deleted desk.
- ADMIN_EMAIL and ADMIN_PASSWORD add an admin. Use an address that's yours, since its mail can reset the password. If no admin can sign in, a new address adds another, who is called Admin 2 if Admin is taken, and so on.
- SMTP is the mail relay's HOST:PORT, and SMTP_LOGIN is user:password@HOST if it needs a login. MAIL_FROM is the sender's address, and SITE_URL is where a mail's links lead. Without them nobody can be invited, unless SMTP=log, which prints the mail.
