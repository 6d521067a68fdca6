# Who Needs This Stamp

A town hall's desks decide together which forms can do without a personal seal. Each desk on a form says that it has no need of the stamp, has a reason of its own, or needs it only because another desk does. The app follows those referrals and draws who is waiting on whom. A coordinator sees the real objections and the empty circles, and retires the stamps that nobody needs. NOTES.md has the rules and the open questions.

    ADMIN_EMAIL=you@example.com ADMIN_PASSWORD=… stet run --watch    # then open http://127.0.0.1:8081

Sign in, add the desks, invite and seat their clerks, and add the forms. Nobody joins by themselves, and `stet run` prints each invitation in place of mailing it. Admins give roles, and can demote or disable each other. It needs Node 22.15 or later.

## What's proved, and what's tested
    stet prove --thorough
    stet test --thorough --scripts    # This also needs Chromium and Python 3.

**Proved for every mutation,** and also checked as each change is saved (src/state.stet):
- No stamp is retired while a desk on its form is silent or has a reason of its own.
- Only someone who sits at a desk gives, changes or removes its answer, and nobody seats their own account.
- Only a coordinator or an admin retires a stamp or brings it back, changes the desks, the seats or a form's details, or takes a desk off a form.
- A form's details and answers don't change while its stamp is retired.
- Each change to a form adds a line to its history, under the name of whoever made it, and no line is ever changed. What the line says is only tested.

**Proved for one function:**
- A coordinator's retirement goes through exactly when the stamp is still in use, every desk has answered "no need" or with a referral, and the form is at the revision that they sent. So a circle blocks nothing, and a newer reason always does (src/retiring.stet). That the page sends the revision that it showed is only tested.
- When a desk's answer is accepted, the form holds the answer that its clerk is sent back (src/answering.stet). That this is the one that they chose is only tested.
- A trail follows the desks' own referrals, and is called a circle only if it leads back into itself, past nothing but referrals (share/trails.stet). Grouping the trails and drawing them are only tested.

**Checked on every change, and not proved:** a form has a desk, its desks exist, and each referral names another desk on it.

**Only tested:** everything on the page, the counts and the spreadsheet, days to answer by, that visitors see nothing, and that clerks can't learn email addresses. The scenes include older screens, races, lost replies and crashes, and test/large_town.py runs the built server with 2,000 forms.

## Reading the code
- share/answers.stet and share/trails.stet say what the answers add up to.
- src/state.stet has the saved data and its rules, and src/access.stet says who may do what. The other files in src/ export what the screens call. No table is private, since everyone who is signed in may read the whole review.
- site/src/app.stet imports each screen. placing.stet lays the drawings out.
- src/town.tests and src/busy_town.tests set the scenes up. To look at a screen with data in it, give `stet eval src/main.stet` the line `busy_town().coordinator.open_tab("/").screenshot("overview")`.

The page uses Stet's look, data table, zoomable picture, comboboxes, dialogs, menus, toasts and tooltips. It leaves out tabs, since a coordinator compares objections and circles side by side, and shortcuts, since there are few commands and none is frequent. A clerk names a desk in a plain select, which can group those on the form apart from the rest. No part draws graphs, so the drawings are SVG of our own.

## Putting it online
Stet's pages are experimental, and `stet doc KNOWN.pages` lists their known bugs.

For a hosting service, run `stet release --verify --target x86_64-linux-gnu` and then `stet deploy docker`, which adds a Dockerfile and out/backup. Ship everything in out/, and give it these settings. `stet doc DEPLOY BACKUPS` has the rest.
- HOST=0.0.0.0 serves other machines, and PORT is 8080 by default. HOSTS lists the names that people call it by, separated by commas, such as notes.example.com or a router's nas.lan or nas.fritz.box. The server refuses any other, apart from an address or a local name such as localhost.
- STET_BEHIND_PROXY=https says that a proxy in front of it handles TLS. With no proxy, as on a local network, set it to `none`. Passwords and cookies then travel unencrypted.
- DATA is the folder that it saves in, which has to be on a disk that lasts. After the first start, set DATA_THERE=1, so that it won't start empty if that disk is missing. Back it up with `out/backup --from FOLDER --to NEW_FOLDER`, and never with cp.
- ADMIN_EMAIL and ADMIN_PASSWORD add an admin. Use an address that's yours, since its mail can reset the password. If no admin can sign in, a new address adds another.
- SMTP is the mail relay's HOST:PORT, and SMTP_LOGIN is user:password@HOST if it needs a login. MAIL_FROM is the sender's address, and SITE_URL is where a mail's links lead. Without them nobody can be invited, unless SMTP=log, which prints the mail.
