# Who Needs This Stamp

This app helps a town hall find the forms that residents no longer need to stamp with a personal seal.

Each desk that handles a form gives one of three answers: it has no need of the stamp, it has a reason of its own, or it needs the stamp only because another desk does. The app follows those referrals and draws who is waiting on whom. Sometimes they make an empty circle, in which each desk only points at the next. Once every desk has answered and none has a reason of its own, a coordinator can retire the stamp.

Clerks answer for the desks that they sit at. Coordinators keep the desks and forms, invite and seat the clerks, and retire stamps. Admins can do all that a coordinator can, and also give roles.

## Try it
You need Stet, and Node 22.15 or later. Start the server from this folder. It saves in data/, which a new checkout doesn't have, so it starts empty.

    ADMIN_EMAIL=admin@example.com ADMIN_PASSWORD=try-the-stamps stet run

1. Open http://127.0.0.1:8080, and sign in as `admin@example.com` with the password `try-the-stamps`.
2. Under **Desks**, add `Tax` and then `Water`.
3. Under **People**, press **Invite someone**, and invite `Abe` at `abe@example.com` as a clerk. No mail is sent. The terminal prints it instead, with a link.
4. Under **Desks**, open Tax, choose Abe as someone to seat, and press **Seat**. Do the same for Water. Abe will answer for both, since nobody can seat themselves.
5. Under **Forms**, press **Import forms**, and paste these rows, which have a tab between their cells. Press **Preview**, and then **Add 2 forms**.

```
Form	Desk	Desk	Forms a year
Refund	Tax	Water	1,800
Leak report	Water		40
```

6. In a private window, open the link from the terminal, without its quotes. Choose a password, and sign in with it as `abe@example.com`.
7. As Abe, open Refund under **Forms**. For Tax, choose **Only because another desk does**, name Water, and press **Save answer**. For Water, do the same and name Tax. The page now draws a circle of two desks, and says "Ready to retire".
8. Back in the admin's window, open Refund under **Forms**. Press **Retire the stamp**, and then **Retire it**.

The **Overview** now says "1 of 2 stamps retired, which spares residents 1,800 stampings a year." Leak report is still waiting for Water's answer.

## Many forms at a time
- **To import forms,** a coordinator pastes rows from a spreadsheet, as above. The first row has the headings, in any order: Form, one or more of Desk, and optionally Note, Forms a year and Answer by. A day is written 2027-03-01 or 2027/3/1.
- **To update forms,** they paste the list again. A filled cell replaces what's saved, an empty one leaves it alone, and a desk that's new to the row is asked too. A retired form stays as it is.
- **To answer on many forms,** a clerk ticks them on their desk's page.
- **To retire many stamps,** a coordinator ticks the ready ones in the list of forms.

## Limits
- **A replaced note, number or day isn't kept.** The history says which of them changed, but only keeps the old value of a title. So after a paste of an outdated spreadsheet, only a backup can bring the old values back.
- A batch can add, update, answer or retire up to 1,000 forms. A paste can have up to 2,000,000 characters, and 10,000 rows below its headings, not counting empty ones.
- No pasted cell can hold a tab, even in quotes. That looks just like two stray quotes, such as ditto marks, which would run cells or rows together.
- The app refuses a name that looks like another, but it doesn't catch them all. Look-alike letters from other alphabets, and narrow spaces other than the hair space, can still make two names read the same. A name that an earlier build saved with a direction control is compared as it was typed, and not as it's drawn.
- A coordinator can invite a second address of their own, seat it and answer with it. The histories show that account's name, and who seated it.
- Histories are kept in the server's memory, and nothing limits how often a clerk answers. If someone floods one, disable their account under People. The lines that they've added stay.

## What's proved, and what's only tested
Any new version of the code has to pass the first two of these commands. The other three are run by hand.

    stet prove --thorough
    stet test --thorough --scripts    # This also needs Chromium and Python 3.
    slow/release.py                   # This releases the last commit, and starts that on an earlier build's data.
    slow/earlier_data.py              # This starts today's build on earlier data that it would refuse to save.
    slow/long_history.py              # This opens and deletes a form that has 40,000 long lines of history.

A proof covers every input. These ones stop short of what the page draws. They take Stet's store and accounts at their word, and they don't cover a call that panics, which saves nothing.

### Proved of every change
No request can break these rules, and the server checks them again as it saves (src/rules.stet).
- A stamp is only retired if every desk on its form had already answered, and none had a reason of its own. The form's details and answers then stay as they are while it's retired.
- Only someone who sits at a desk gives, changes or removes its answer. A form's title doesn't change while it has an answer.
- Only a coordinator or an admin changes the desks or the seats, or does more to a form than answer and bring in a desk by naming it.
- Nobody seats their own account, and a disabled account is never given a seat.
- Each change to a form, each seat that's given or lost and each rename of a desk adds a line with its author and its time. No line is ever changed or removed.
- No desk is taken off a form, and no form is deleted, without an explanation. No desk is deleted while it's on a form.
- A person's name never changes, and no new one looks like another account's. No new name, title or reason is blank, and no new name or title has a direction control.

Two more rules are checked on every change, but aren't proved. Only an admin makes someone a coordinator or an admin, and no desk or form is given a name that looks like another's. That withdrawing an invitation also removes its account is checked on every call.

### Proved of particular steps
- **Answering.** A clerk's valid answer for their own desk is always saved, unless the stamp is retired or the desk's answer has changed since they saw it. No other desk's answer changes (src/answering.stet).
- **Retiring.** A retirement goes through exactly when the form is ready and its history has gained no line since the coordinator saw it. So a circle blocks nothing, and a newly saved reason stops an older screen. A stamp that's brought back keeps its answers (src/retiring.stet).
- **Keeping forms.** A new form has just the desks that were chosen, and an edit saves the details that were sent. The history has a coordinator's own words for taking a desk off, deleting a form or bringing a stamp back.
- **Leaving.** Someone who is disabled, or whose invitation is withdrawn, loses all their seats (src/people.stet).
- **Batches.** A batch of answers or retirements that's saved has done its job on every ticked form, and changed no other. One that's refused with a list of forms has changed nothing.
- **Imports.** An import makes every update that its preview showed, and changes no other saved form. It adds as many forms as were shown, each with a title and the desks that were shown. It never changes a title, an answer or a retired form (src/importing.stet).
- **Following referrals.** Each desk is grouped with the reason, circle, silence or "no need" that its referrals really lead to (share/trails.stet). The overview is sent every reason, circle and ready form among the stamps in use, and no others. A form's screen is sent its saved answers, and is told that it's ready exactly when it is.

### Only tested
- Everything on the page is only tested. That includes the drawings, and that the page sends what it showed and what was chosen.
- So is reading a paste, and working out its preview. For an import, so are a new form's note, number and day, the limits, and that pasting the same rows again changes nothing.
- So are which characters count as invisible or as direction controls, and which names look alike. The proofs above take those as given.
- It's only tested that a valid import or batch of answers is accepted, that a change which was undone stops a batch of answers, and that a batch leaves the same lines as single saves.
- The wording of the histories is only tested, and so are the counts, the map, the work lists, the spreadsheet and the days to answer by.
- So are most refusals of a coordinator's edits and invitations, that only an admin demotes, that visitors see nothing, and that clerks can't learn email addresses.

Most tests are scenes, which run the real page and server on a simulated network and disk, with races, lost replies and crashes. src/model.tests compares the server with a plain model, and the scripts in test/ run the built server at full size.

## Reading the code
The server is in src/, the page is in site/, and what both use is in share/. SPEC.md is the owner's brief, NOTES.md has the detailed rules, and AGENTS.md says how to change things safely.
- Start with share/answers.stet and share/trails.stet, which say what the answers add up to.
- src/state.stet has the saved data, src/rules.stet says how it may change, and src/access.stet says who may do what. No table is private, since everyone who is signed in may read the whole review.
- src/events.stet has the kinds of line in a form's history, and src/naming.stet finds a name's look-alikes.
- For an import, src/pasting.stet reads the rows, src/import_plan.stet judges them and src/importing.stet saves them.
- site/src/app.stet imports each screen, and site/src/placing.stet lays the drawings out.
- src/town.tests has the helpers that the scenes share. To look at a screen with data in it, give `stet eval src/main.stet` the line `busy_town().coordinator.open_tab("/").screenshot("overview")`.

The page uses Stet's look, data table, zoomable picture, comboboxes, dialogs, menus, toasts and tooltips. It leaves out tabs, since a coordinator compares objections and circles side by side, and shortcuts, since there are few commands and none is frequent. A clerk names a desk in a plain select, which can group those on the form apart from the rest. The ticks aren't the data table's own, which drops a row that leaves the list, when such a form has to stop its batch. A paste is read with `csv`, since the table's clipboard reader splits a quoted cell if another has a bare quote. No part draws graphs, so the drawings are SVG of our own, and a map of over ten desks needs no zooming.

## Putting it online
Stet's pages are experimental, and `stet doc KNOWN.pages` lists their known bugs.

For a hosting service, run `stet release --verify --target x86_64-linux-gnu` and then `stet deploy docker`, which adds a Dockerfile and out/backup. Ship everything in out/, and give it these settings. `stet doc DEPLOY BACKUPS` has the rest.
- HOST=0.0.0.0 serves other machines, and PORT is 8080 by default. HOSTS lists the names that people call it by, separated by commas, such as notes.example.com or a router's nas.lan or nas.fritz.box. The server refuses any other, apart from an address or a local name such as localhost.
- STET_BEHIND_PROXY=https says that a proxy in front of it handles TLS. With no proxy, as on a local network, set it to `none`. Passwords and cookies then travel unencrypted.
- DATA is the folder that it saves in, which has to be on a disk that lasts. After the first start, set DATA_THERE=1, so that it won't start empty if that disk is missing. Back it up with `out/backup --from FOLDER --to NEW_FOLDER`, and never with cp. Do that before an upgrade too, since an earlier release may not start on a later one's data, as when that has a seat change, a rename, a deleted form or a deleted desk.
- ADMIN_EMAIL and ADMIN_PASSWORD add an admin. Use an address that's yours, since its mail can reset the password. If no admin can sign in, a new address adds another, who is called Admin 2 if Admin is taken, and so on.
- SMTP is the mail relay's HOST:PORT, and SMTP_LOGIN is user:password@HOST if it needs a login. MAIL_FROM is the sender's address, and SITE_URL is where a mail's links lead. Without them nobody can be invited, unless SMTP=log, which prints the mail.
