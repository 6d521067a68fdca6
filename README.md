# Who Needs This Stamp

A town hall's desks decide together which forms can do without a personal seal. Each desk on a form says that it has no need of the stamp, has a reason of its own, or needs it only because another desk does. The app follows those referrals and draws who is waiting on whom. A coordinator sees the real objections and the empty circles, and retires the stamps that nobody needs. NOTES.md has the rules and the open questions.

    ADMIN_EMAIL=you@example.com ADMIN_PASSWORD=… stet run --watch    # then open http://127.0.0.1:8081

Sign in, add the desks, invite and seat their clerks, and add the forms. Nobody joins by themselves, and `stet run` prints each invitation in place of mailing it. Admins give roles, and can demote or disable each other. It needs Node 22.15 or later.

## Many forms at a time
A batch has up to 1,000 forms, and is saved whole or not at all.
- **To import,** a coordinator chooses "Import forms" in the list of forms, pastes rows from a spreadsheet and confirms the preview. The first row has the headings: Form, one or more of Desk, and optionally Note, Forms a year and Answer by. A paste can have up to 2,000,000 characters, and 10,000 rows below its headings, not counting empty ones. At most 1,000 of those can add or update a form.
- **To update,** they paste the list again. A filled cell replaces a listed form's detail, an empty one leaves it, and a desk that's new to the row is asked. A retired form stays as it is.
- **To answer,** a clerk ticks forms on their desk's page, where a search also finds a reason's words.
- **To retire,** a coordinator ticks ready forms in the list of forms.

## What's proved, and what's tested
    stet prove --thorough
    stet test --thorough --scripts    # This also needs Chromium and Python 3.
    slow/release.py                   # This releases the last commit, and starts that on an earlier build's data.
    slow/earlier_data.py              # This starts today's build on earlier data that it would refuse to save.
    slow/long_history.py              # This opens and deletes a form that has 40,000 long lines of history.

A proof covers the calls that return, and takes Stet's store and accounts at their word. A call that panics saves nothing.

**Proved for every mutation,** and also checked as each change is saved (src/state.stet):
- No stamp is retired while a desk on its form is silent or has a reason of its own. The form has to be ready before the change that retires it, and that change leaves its desks, answers and details alone.
- Only someone who sits at a desk gives, changes or removes its answer.
- A person's name never changes, and is only removed along with their account. Only withdrawing an invitation removes an account, so a history keeps its authors' names. That a withdrawal did remove the account is checked on every call, and that it's refused for someone who has signed in is only tested.
- Nobody's new name looks like another account's, even one that's invited or disabled. Which names look alike is only tested.
- Nobody seats their own account, and a seat is only given to an account that's enabled.
- No seat is given or lost without a new line for that desk and person. It has the time, who did it, both their names and whether the seat was given or lost. No such line is made up, changed or removed.
- No desk is renamed without a new line for that desk, which has the time, who did it, the old name and the new. No such line is made up, changed or removed.
- Only a coordinator or an admin retires a stamp or brings it back, changes the desks, the seats or a form's details, gives someone else a name, or takes a desk off a form. A clerk can only put a desk on a form by naming it in a referral, and it starts out silent.
- No desk is taken off a form unless the same change adds a line to that form's history, with the desk and an explanation that isn't blank. Nor is a form deleted without a line that has an explanation.
- A form's title doesn't change while any desk on it has an answer, nor in a change that gives or takes back one.
- A form's details and answers don't change while its stamp is retired.
- A desk that's put on a form exists, and isn't deleted while it's there. A deleted desk's name is kept.
- No new name, title or reason is wholly invisible, and nor is the explanation for taking a desk off or deleting a form. Which characters count as invisible is only tested (src/wording.stet).
- Each change to a form adds a line to its history, with the time and whoever made it, and no line is ever changed. A line only counts as a desk's answer if its author sits there. A line's words are only tested, except when a stamp is brought back.

**Proved for the calls that change things:**
- A clerk's answer is accepted exactly when they sit at the desk, it's on a form whose stamp is still in use, its saved answer is the one that they saw, any new reason can be seen, and any new referral names another desk that exists. The form then holds the answer that they sent, and no other answer changes (src/answering.stet).
- A coordinator's retirement goes through exactly when the stamp is still in use, every desk has answered "no need" or with a referral, and the form is at the revision that they sent. So a circle blocks nothing. Once a reason is accepted, a retirement that comes next is refused, whatever its revision (src/retiring.stet).
- A stamp is brought back exactly when it's retired, it's at the revision that was sent, and the explanation can be seen. Its answers stand, and the history has the coordinator's explanation. None of these three calls changes another form.
- A new form has just the desks that were chosen, an edit saves the details that were sent, and putting a desk on or taking one off leaves the others alone (src/forms.stet). When these are refused is only tested, except for putting a desk on. The explanation that's saved for taking one off, or for deleting a form, is the one that was sent.
- Renaming a desk changes no form and no form's history, so it stops no retirement (src/desks.stet).
- A form has a desk, and each referral names another desk on it. That's proved for each call that builds a form, and it's also checked on every change (src/saved_form.stet).
- A coordinator can seat anyone else whose account is enabled, and take any seat away (src/seats.stet). Disabling an account or withdrawing its invitation frees all its seats, and no other call can do either (src/people.stet and src/main.stet). An earlier build could seat someone who was already disabled, and such a seat is still listed until a coordinator takes it away or enables the account. An account that's newly enabled has no seat.

**Proved for batches,** as far as the ticks or the preview that the server is sent. Every rule above holds for them too.
- A batch that names forms as having stopped it changes nothing. Any other refusal is a failure, which the store undoes.
- A batch of retirements goes through exactly when it has at most 1,000 forms, none twice, each ready and at the revision that was ticked. Each is then retired with one new line, and no other form changes or gains a line. Any form that couldn't go is named (src/retiring.stet).
- A batch of answers is only saved if it has at most 1,000 forms, each still under review, with the title and the desk's answer that were ticked. Any that isn't so is named. Each form then holds the new answer. No other desk's answer changes, and a form that wasn't ticked, or already had that answer, doesn't change or gain a line (src/batch_answering.stet). No form stops it if none has changed. That an undone change stops it, that other desks' answers don't, and its count are only tested.
- An import adds as many forms as were previewed, each with a previewed form's title and desks, all silent, and one line by the coordinator. It changes no desk (src/importing.stet).
- It makes every update that was previewed, and no other saved form changes or gains a line. An updated form had the old values that were shown, and now has the new ones and the desks that were shown, silent. Its title, its other details and its answers stay, and a retired form never changes.
- A filled cell replaces a detail and an empty one leaves it, and the same cells then have nothing left to change (src/corrections.stet). That a whole paste, with its desks and new forms, changes nothing the second time is only tested. So are reading the paste, and thus a new form's other details, finding a row's form and desks, an update's lines of history, the preview's problems, the limits and when an import is accepted.

**Proved for what's shown,** as far as the server's reply or the groups that a drawing starts from:
- A trail follows the desks' own referrals. Each desk on a form is in just one group, whose heads are the reason, the circle, the silence or the "no need" that its referrals lead to (share/trails.stet).
- The overview lists every reason, every circle and every ready form among the stamps still in use, under the right titles and desks, and no others (src/overview.stet). That each comes once, their order and the overview's counts are only tested.
- A form's screen is sent its saved desks and answers with their revision, and is told that it's ready exactly when it is (src/review.stet). It's sent at most 100 lines of history. The rest of that reply is only tested.

**Checked on every change, and not proved:** only an admin makes someone a coordinator or an admin, and no new name of a desk or title of a form looks like another's. That only an admin demotes, and which names look alike, are only tested. Letters from different alphabets count as different, however alike they look.

**Only tested:**
- Everything on the page, including where a drawing puts things and which counts it has room for, and that the page sends the answer that was chosen and the revision that it showed.
- That a confirmation or a preview shows what the page then sends, and that a batch leaves the same lines as single saves. Each kind calls the single save for each form, and src/batches.tests compares the two.
- The counts, the map, the work lists, the spreadsheet, how the saved histories, seat changes and renames are listed and worded, that they can still be found after a deletion, which name an answer is shown to have been given under, days to answer by, and that visitors see nothing.
- When an invitation is refused, that it then sends no mail, and that an admin who is added at a start gets in under the first free name.
- That clerks can't learn email addresses. A scene is played with two different addresses, and every reply to a clerk has to be the same. The compiler also limits which files can look an account up (package.stet).

The scenes include older screens, races, lost replies and crashes. src/model.tests compares the server with a plain model over generated steps, test/large_town.py runs the built server with 2,000 forms, test/large_batches.py sends it the largest batches and pastes, and test/release.sh builds a release.

## Reading the code
- share/answers.stet and share/trails.stet say what the answers add up to. The lemmas about trails are in share/proofs/.
- share/batches.stet has the batches' limits, src/pasting.stet reads a paste, src/corrections.stet says what a row changes in a form's details, and site/src/ticking.stet keeps the ticks.
- src/state.stet has the saved data and its rules, and src/access.stet says who may do what. The other files in src/ export what the screens call. No table is private, since everyone who is signed in may read the whole review.
- site/src/app.stet imports each screen. placing.stet lays the drawings out.
- src/town.tests and src/busy_town.tests set the scenes up. To look at a screen with data in it, give `stet eval src/main.stet` the line `busy_town().coordinator.open_tab("/").screenshot("overview")`.

The page uses Stet's look, data table, zoomable picture, comboboxes, dialogs, menus, toasts and tooltips. It leaves out tabs, since a coordinator compares objections and circles side by side, and shortcuts, since there are few commands and none is frequent. A clerk names a desk in a plain select, which can group those on the form apart from the rest. The ticks aren't the data table's own, which drops a row that leaves the list, when such a form has to stop its batch. A paste is read with `csv`, since the table's clipboard reader splits a quoted cell if another has a bare quote. No part draws graphs, so the drawings are SVG of our own, and a map of over ten desks needs no zooming.

## Putting it online
Stet's pages are experimental, and `stet doc KNOWN.pages` lists their known bugs.

Histories are kept in the server's memory, and nothing limits how often a clerk answers. If someone floods one, the remedy is to disable their account under People. The lines that they've added stay.

For a hosting service, run `stet release --verify --target x86_64-linux-gnu` and then `stet deploy docker`, which adds a Dockerfile and out/backup. Ship everything in out/, and give it these settings. `stet doc DEPLOY BACKUPS` has the rest.
- HOST=0.0.0.0 serves other machines, and PORT is 8080 by default. HOSTS lists the names that people call it by, separated by commas, such as notes.example.com or a router's nas.lan or nas.fritz.box. The server refuses any other, apart from an address or a local name such as localhost.
- STET_BEHIND_PROXY=https says that a proxy in front of it handles TLS. With no proxy, as on a local network, set it to `none`. Passwords and cookies then travel unencrypted.
- DATA is the folder that it saves in, which has to be on a disk that lasts. After the first start, set DATA_THERE=1, so that it won't start empty if that disk is missing. Back it up with `out/backup --from FOLDER --to NEW_FOLDER`, and never with cp. Do that before an upgrade too, since an earlier release may not start on a later one's data, as when that has a seat change, a rename, a deleted form or a deleted desk.
- ADMIN_EMAIL and ADMIN_PASSWORD add an admin. Use an address that's yours, since its mail can reset the password. If no admin can sign in, a new address adds another, who is called Admin 2 if Admin is taken, and so on.
- SMTP is the mail relay's HOST:PORT, and SMTP_LOGIN is user:password@HOST if it needs a login. MAIL_FROM is the sender's address, and SITE_URL is where a mail's links lead. Without them nobody can be invited, unless SMTP=log, which prints the mail.
