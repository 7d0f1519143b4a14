# Which Lot Today

This is a parking crew's answer book. It gives one lot for each pass, vehicle and kind of event, and finds the combinations that its rules forget or contradict.

- **Attendants** tap what's in front of them on **Look up**, and get the lot with its rule. A page that's open goes on answering with no signal.
- **Lot leaders** draft the rules, and see what each draft would change. **Grid** shows them every combination that has no answer or a conflict.
- **Supervisors** approve the drafts, keep the lists of choices, invite the crew and set today's event. When a lot fills, they mark it on **Lots**, and its drivers are sent on until 4 a.m. The next time, **Full again** puts that mark back in one tap.

SPEC.md is the owner's brief, and NOTES.md has the rules in full.

## From an empty server to the first answer

Start the server from this folder. The two settings add the first supervisor.

    ADMIN_EMAIL=you@example.com ADMIN_PASSWORD=eleven-orange-cones stet run

1. Open http://127.0.0.1:8080, and sign in with that address and password.
2. On **Lists**, add the pass Suite, the vehicle Car, the event Football and the lot Lot A.
3. On **Rules**, press **New rule**. Pick Suite as the pass, send them to Lot A, and press **Send for approval**.
4. You're now on **Drafts**. Press **Approve**.
5. On **Crew**, press **Invite someone**, and invite Ada at ada@example.com as an attendant. No mail is set up yet, so the server prints her link in its log.
6. Open that link in a private window, choose a password, and sign in as Ada.
7. Tap Football, Suite and Car. The sign says "Send them to Lot A".

While you work on the code, `stet run --watch` serves each change at http://127.0.0.1:8081. To run the proofs and the tests, you need Node 22.15 and Chromium.

    stet prove --thorough && stet test --thorough --scripts

## What's proved

The proofs cover the server and the functions that work out answers, and not the screens. So "saw" below means what the page sent with its request. They trust Stet's store and sign-in, and say nothing of a call that panics or of data that another release saved.

- **Answers.** The matching rules that name the most conditions decide, whatever their order. There's a conflict exactly when two of them name different lots, and no answer exactly when no rule matches. The grid's search finds each conflict and gap once, and nothing else.
- **The book.** Pages are sent just the rules in force and the choices, as they're saved. A rule in force names only choices that are on the right lists.
- **Drafts.** A draft's effects are just the combinations whose lot, conflict or gap it would change. Only its author can word it. The calls that src/privacy.stet lists tell an attendant nothing about drafts or the history.
- **Approvals.** A rule changes only by an approval of a waiting draft. That's refused unless the draft is just as the supervisor saw it, and it changes no other rule.
- **Full lots.** Marks change just the answers whose rules give a full lot. A driver follows each full lot's replacement in turn, and never ends up at a full lot.
- **Marking.** Marking or reopening is refused unless the lot has just the mark that the supervisor saw, or none if they saw none. Each replacement that the form names is another open lot, no lot, or the one that those drivers had. A vehicle that loses its own replacement goes with the others, even to a lot that's full, and on from there.
- **Last marks.** A mark that's reopened or ends becomes the lot's last mark. Full again saves just the replacements and notes that the supervisor saw.
- **Ends.** A mark or today's event lasts 25 hours at most, and the server stops sending it at its end.
- **Supervisors.** Nobody else changes the approved rules, the lists, the marks, today's event, or a name that someone already has.
- **History.** Each approval, rename, marking and reopening has an entry with who did it and when, as does each change to what a mark says. No entry is ever changed or removed.

Two rules hold because the server checks them on every call, and it's proved that those checks miss nothing. An approval causes no conflict or gap that the supervisor wasn't warned of, and Full again makes no circle of full lots. It's also proved that no other change makes a circle.

## What's only tested

- Everything that the screens draw and do is only tested. That includes sending the server what they showed, applying the marks, working with no signal, allowing for a wrong clock, and ending things at 4 a.m.
- So are accounts and invitations, the limits on lists and names, the refusal of a pointless draft, the order of lists and of the history, and that the books of earlier releases still open.
- So is the success of most allowed changes. Drafts and marks are each compared with a plain model, on generated steps.
- The store checks five more rules on every change, with no proof. The names on a list differ, rules are numbered from 1, a rule has one draft at a time, a retired rule stays retired, and only a supervisor names someone else who has no name yet.

The tests include races, lost replies, crashes, and a book of 500 rules and 40 full lots on the built server. Three things were only tried by hand: a long name wrapping beside its color, and a wrong clock on a screen that the server drew or on a page that stays in view until a mark ends.

## Known limits

Signal and clocks:
- Opening or reloading a page needs a signal.
- If the connection hangs and doesn't fail, moving to another screen can take half a minute.
- A clock that's put forward while there's no signal ends marks and today's event early.
- They can end late by as long as a reply takes, or by about a minute if the signal goes just as a page opens.

Screens:
- An attendant's own pick of an event is lost, with no notice, if they go to Rules and then tap Look up.
- On a phone, a refusal can cover the tabs.
- A last mark can say "(removed)" for a moment after a vehicle is removed.
- Searching the grid's "Everything to fix" for a lot or a rule finds none of its conflicts.
- With lots named in Hebrew, the arrow in a draft's effects points from the new lot to the old one.

Drafts:
- Approve is off for just two seconds after the drafts change, so a later tap approves whichever one is then under the finger.
- A draft that only adds a space to a note is accepted.
- A new or retired rule doesn't say that drivers would get a different note.

Lists:
- A choice can be named "Any", which on Rules looks the same as a condition that's left open.
- Names that differ by a look-alike letter, such as a Cyrillic A, count as different.
- A blank Braille character (U+2800) counts as visible, so a name can look empty or the same as another.
- Removing today's event from its list ends it at once, without asking.

Invitations:
- A built server can't invite anyone until mail is set up.
- Inviting someone again doesn't keep their role, and the form starts at Attendant.
- An invitation's mail names neither the app nor the supervisor.

Releases:
- Stet's pages are experimental.
- A release from before Full again can't read this one's data, and its pages can't follow this one's marks.
- A page from a release whose events lasted 16 hours has to be reloaded before it can set one.

## The code

- share/ has the matching and the way on from a full lot, which are plain functions.
- src/ is the server. Start at state.stet for what's saved, and at access.stet for who may do what. src/state/ has each subject's rows and rules. After changing a saved type, run `stet accept`.
- site/src/ has a file for each screen. Its endings.stet says which clock decides what.
- The tests in src/ are filed by subject, and src/scenes/ has the books and helpers that they share.

The page uses Stet's look, icons, data_table, sortable, dialog, toasts, tabs and menus. It leaves out combobox, since the lists are short and a phone's own select is quicker; diff_view, since a supervisor should read both short wordings whole; and tooltips and shortcuts, since the crew is mostly on phones. Lots is a plain list and not a data_table, whose phone cards would fit only a few lots on a screen.

## Putting it online
For a hosting service, run `stet release --verify --target x86_64-linux-gnu` and then `stet deploy docker`, which adds a Dockerfile and out/backup. Ship everything in out/, and give it these settings. `stet doc DEPLOY BACKUPS` has the rest.
- HOST=0.0.0.0 serves other machines, and PORT is 8080 by default. HOSTS lists the names that people call it by, separated by commas, such as notes.example.com or a router's nas.lan or nas.fritz.box. The server refuses any other, apart from an address or a local name such as localhost.
- STET_BEHIND_PROXY=https says that a proxy in front of it handles TLS. With no proxy, as on a local network, set it to `none`. Passwords and cookies then travel unencrypted.
- DATA is the folder that it saves in, which has to be on a disk that lasts. After the first start, set DATA_THERE=1, so that it won't start empty if that disk is missing. Back it up with `out/backup --from FOLDER --to NEW_FOLDER`, and never with cp. Do that before you replace a release, and then have the crew reload.
- ADMIN_EMAIL and ADMIN_PASSWORD add a supervisor. Use an address that's yours, since its mail can reset the password. If no supervisor can sign in, a new address adds another. Supervisors can demote or disable each other.
- SMTP is the mail relay's HOST:PORT, and SMTP_LOGIN is user:password@HOST if it needs a login. MAIL_FROM is the sender's address, and SITE_URL is where a mail's links lead.
