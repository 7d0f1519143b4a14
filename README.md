# Which Lot Today

A parking crew's answer book. Lot leaders write rules that send a driver to a lot by their pass, their vehicle and the kind of event, and see what each would change as they write it. A supervisor approves them, keeps the lists, and gets a grid of every combination that the rules forget or contradict. Attendants tap what's in front of them, and get the lot with its rule. NOTES.md has the rules, and the questions that the brief left open.

    ADMIN_EMAIL=you@example.com ADMIN_PASSWORD=… stet run --watch    # then open http://127.0.0.1:8081
    stet prove --thorough && stet test --thorough --scripts          # needs Node 22.15 and Chromium

Those two settings add the first supervisor. Sign in, fill in **Lists**, and invite the others from **Crew**. Until mail is set up, each invitation's link is printed in the log.

## What's proved
About answers, for any rules (share/matching.stet and share/coverage.stet):
- The rules that decide are just the matching ones that name the most conditions. It's a conflict exactly when two of them name different lots, and there's no answer exactly when no rule matches.
- A driver whom one rule sends to a lot is only sent to another if a more specific rule says so.
- The search behind the grid's counts and its list of things to fix misses no listed combination, and reports none that has an answer.

About saved data, for every mutation (src/state.stet and src/review.stet):
- Only a supervisor changes the approved rules, the lists or today's event.
- A rule is added, changed or retired only as a waiting draft says, and an approval saves just the wording that the supervisor's page sent as seen.
- Only its author words a draft, and only while they're a leader or a supervisor.
- A rule is approved only with choices from the right lists. A choice isn't removed while a rule is found that names it. Finding those rules is only tested.
- Each change to a rule has an entry in the history with its number and its approver, and no entry is ever changed or removed.
- The one function that opens a draft for a query or a mutation refuses attendants.

## What's only tested
Everything that the screens draw, including the grid's cells, what a draft would do, and that Approve sends the draft that was on the screen. So are reading the book from the store, the words in the history, that an out-of-date approval is refused, that allowed calls succeed, and that nothing sent to an attendant depends on a draft. Unique names, and one draft to a rule, are checked on every change. The tests include races, lost replies, crashes, and a full book of 500 rules on the built server.

## The code
share/ has the matching, which is plain functions. src/ is the server: start at state.stet for the data and its rules, and access.stet for who may do what. site/src/ has a file for each screen. After changing a saved type, run `stet accept`.

The page uses Stet's look, icons, data_table, sortable, dialog, toasts, tabs and menus. It leaves out combobox, since the lists are short and a phone's own select is quicker; diff_view, since a supervisor should read both short wordings whole; and tooltips and shortcuts, since the crew is mostly on phones.

## Putting it online
Stet's pages are experimental.

For a hosting service, run `stet release --verify --target x86_64-linux-gnu` and then `stet deploy docker`, which adds a Dockerfile and out/backup. Ship everything in out/, and give it these settings. `stet doc DEPLOY BACKUPS` has the rest.
- HOST=0.0.0.0 serves other machines, and PORT is 8080 by default. HOSTS lists the names that people call it by, separated by commas, such as notes.example.com or a router's nas.lan or nas.fritz.box. The server refuses any other, apart from an address or a local name such as localhost.
- STET_BEHIND_PROXY=https says that a proxy in front of it handles TLS. With no proxy, as on a local network, set it to `none`. Passwords and cookies then travel unencrypted.
- DATA is the folder that it saves in, which has to be on a disk that lasts. After the first start, set DATA_THERE=1, so that it won't start empty if that disk is missing. Back it up with `out/backup --from FOLDER --to NEW_FOLDER`, and never with cp.
- ADMIN_EMAIL and ADMIN_PASSWORD add a supervisor. Use an address that's yours, since its mail can reset the password. If no supervisor can sign in, a new address adds another. Supervisors can demote or disable each other.
- SMTP is the mail relay's HOST:PORT, and SMTP_LOGIN is user:password@HOST if it needs a login. MAIL_FROM is the sender's address, and SITE_URL is where a mail's links lead.
