# Which Lot Today

A parking crew's answer book. Lot leaders write rules that send a driver to a lot by their pass, their vehicle and the kind of event, and see what each would change as they write it. A supervisor approves them, keeps the lists, and gets a grid of every combination that the rules forget or contradict. Attendants tap what's in front of them, and get the lot with its rule. Today's event is picked for them until 4 a.m. When a lot fills, a supervisor marks it from **Lots**, and its drivers are sent on until 4 a.m. The next time, **Full again** puts that mark back in one tap. NOTES.md has the rules.

    ADMIN_EMAIL=you@example.com ADMIN_PASSWORD=… stet run --watch    # then open http://127.0.0.1:8081
    stet prove --thorough && stet test --thorough --scripts          # needs Node 22.15 and Chromium

Those two settings add the first supervisor. Sign in, fill in **Lists**, and invite the others from **Crew**. Until mail is set up, `stet run` prints each invitation's link in the log, and a built server can't invite anyone.

**Approve does nothing for two seconds after the list of drafts changes,** so that a second tap can't publish the draft that has moved under it. A tap that comes later than that approves whichever draft is then under the finger.

A page that's open goes on answering with no signal, and says how old its rules are. **Opening or reloading it needs a signal.** It allows for a phone's clock being wrong, but one that's put forward while there's no signal ends marks and today's event early. If the connection hangs and doesn't fail, moving to another screen can take half a minute.

## What's proved
These hold for everything below:
- The proofs cover the server and the functions that work out answers, and not the screens. A page sends the server what it showed, and "seen" below means what it sent. That this matches the screen is only tested.
- They show that a mark or today's event lasts 25 hours at most. That each ends at 4 a.m. is only tested.
- They trust Stet's store and sign-in. That only a supervisor invites people, disables them or gives out roles is only tested.
- They say nothing of a call that panics, and those about changes don't cover data that another release saved.

About answers, for any rules and before any marks (share/matching.stet and share/coverage.stet):
- The matching rules that name the most conditions decide, and no others. It's a conflict exactly when two of them name different lots, and there's no answer exactly when no rule matches. The rules' numbers and order make no difference to that, or to the lot.
- A driver whom one rule sends to a lot is only sent to another if a more specific rule says so.
- The search behind the grid's counts and its list of things to fix tries each combination on the lists once. It reports each gap and conflict once, and nothing else.

About full lots (share/mark.stet and src/marks.stet):
- Marks change just the answers whose rules give a full lot, and never send anyone to a full lot. A driver follows each full lot's replacement for their vehicle in turn, and gets the last one's note.
- A mark is on until its end and no longer, and attendants are sent just the marks that are on, as they're saved. That Look up uses those marks, and the right time, is only tested.
- A mark from the form is saved as it was asked for, and changes no rule, list or other mark that's still on. Each replacement is no lot, another lot that's open, or the one that those drivers already had.
- Marking, changing or reopening is refused unless the lot has just the mark that the supervisor saw, or none if they saw none. That it's also refused after a mark has come and gone is only tested.
- Marks never lead in a circle, even across vehicles. For Full again, the server checks that on every tap. What's proved is that the check finds every circle, and nothing else.

About last marks (src/marks.stet, src/lists.stet and src/state.stet):
- Full again saves just the replacements and notes that the supervisor saw, and changes no rule, list or other mark that's still on. If one of those lots has been renamed meanwhile, it's saved all the same.
- The server refuses a supervisor's Full again exactly when the lot is full, the page is behind, the mark would have ended already, or it would make a circle. A page is behind if the lot's last mark, or its number of entries in the history, isn't the one that was seen. That this catches the same mark coming and going is only tested. The page can also stop a tap by itself. That it only does so within two seconds of a change to that row is only tested.
- A mark that's reopened or ends becomes the lot's last mark, and Lots is sent it as it's saved. Only a new mark on that lot or a removal from a list changes it. That it lasts through a restart is only tested.
- Removing a lot forgets just its own last mark and those that name it. Removing a vehicle takes just its own replacement out of each last mark. That a last mark never stops a removal is only tested.
- The marks that attendants are sent don't depend on any last mark.

About the book (src/access.stet and src/answers.stet):
- The book that attendants are sent has each rule in force and each choice, once and as it's saved, and nothing else. The grid and the editor are sent the same book. Its order is only tested.

About what a draft would do (share/impact.stet and src/review_spec.stet):
- Its effects are just the combinations whose lot, conflict or gap would change, each once. A different note alone isn't an effect. An effect counts as harmful exactly when it ends in a conflict or a gap.
- Approving it gives the lots, conflicts and gaps that its preview gave, if the book hasn't changed in between. This assumes that rules are numbered from 1, which is checked on every change.
- The preview of several drafts has the rules that making each change in turn would leave, by number and with new ones last. That the grid keeps that order, and that approving them all gives the same answers, are only tested.

About an approval (src/review.stet):
- It's refused unless the draft is still waiting and is just as the supervisor saw it, down to the names of its choices. The same goes for the old wording, which is shown as "Before". The history keeps both in those words.
- It causes no conflict or gap that the supervisor's page didn't warn of, whatever has changed meanwhile. The server checks that on every approval, and refuses it otherwise. What's proved is that the check misses none.
- It saves just that wording, and changes no other rule, draft or list.

About today's event (src/today.stet):
- It's saved with the end that the supervisor's page asked for, cut to 25 hours, and everyone is sent it until then and no longer. That a page then ends it on time is only tested.
- Setting or ending it is refused if an event is still on that the supervisor hasn't seen. Removing that event from its list ends it without that check.

About every change to saved data (src/state.stet and src/main.stet):
- Only a supervisor changes the approved rules, the lists, the marks or today's event, or changes or removes a person's name.
- A rule is added, changed or retired only as a waiting draft says. Outside state.stet the only way to do that is `State.publish`, which only an approval can call.
- Only its author words a draft, and only while they're a leader or a supervisor. All that a supervisor can do to someone else's is approve it, send it back with feedback, or discard it once it's sent back.
- A draft's revision number goes up whenever it changes, so an approval notices even a change that was changed back.
- Every rule in force names only choices that are on the right lists. No choice is removed while such a rule, or a mark that's on, names it.

About the history (src/state.stet and src/history.stet):
- Each change to a rule has an entry, with its number, reason, author and approver.
- Each rename of a person or a choice has just one entry, with what was renamed, both names and who did it.
- Each marking, change and reopening has just one entry, with the lot, the replacements and notes before and after, and who did it.
- Each entry has its time, and the names that were in use just before it. No other entry is added, and none is ever changed or removed.
- A later rename doesn't change what an entry says. An old entry that saved no names for its people shows their earliest names on record, which never change. That the upgrade recorded the right ones is only tested. Withdrawing an invitation removes a name, but Stet's sign-in only allows that for someone who never joined.

About what attendants can learn (src/privacy.stet and src/access.stet):
- Nothing that a query tells them, even a refusal, depends on the drafts or the history. Each call that changes a draft refuses them in the same way, whatever drafts there are. This covers the calls that privacy.stet lists. The other calls for supervisors, and those that change accounts, are only tested, and timing isn't checked.
- The one function that opens a draft for a call refuses attendants.

## What's checked on every change
These aren't proved, but a change that breaks one saves nothing: the names on a list differ by more than case and outer spaces, rules are numbered from 1, a rule has one draft at a time, a retired rule stays retired, and only a supervisor names someone else who has no name yet.

## What's only tested
- Everything that the screens draw and do. That includes the grid's cells, that it names their event, each rule's counts, the two seconds for which Approve is off, the warning before a harmful approval, that Approve sends the draft and the warning that were on the screen, even if they change while that warning is open, printing, that an attendant's own pick ends at 4 a.m., allowing for a wrong clock, answering with no signal, and the line that then says how old the rules are. It also includes the list of lots with their last marks, and that the grid and drafts ignore marks. That a name which wraps stays beside its color was only tried by hand. So was a wrong clock on a screen that the server drew, or on a page that stays in view until a mark ends.
- The order of the history, and that stores from before renames were recorded, from before marks, from before last marks and from when events lasted 16 hours still open (the folders in test/).
- That allowed mutations succeed. src/model.tests compares drafts and approvals with a plain model, on generated steps, and src/marks_model.tests does the same for marks and last marks.
- The four list limits, that a choice stays while a draft names it, that a draft which repeats a rule or changes nothing is refused, that a name which differs only by spaces or invisible characters is refused, and that feedback stays on a draft that's sent again.

The tests include races, lost replies, crashes, and a full book of 500 rules and 40 full lots on the built server.

## The code
share/ has the matching and the way on from a full lot, which are plain functions. src/ is the server: start at state.stet for the data and its rules, and access.stet for who may do what. site/src/ has a file for each screen. After changing a saved type, run `stet accept`.

The page uses Stet's look, icons, data_table, sortable, dialog, toasts, tabs and menus. It leaves out combobox, since the lists are short and a phone's own select is quicker; diff_view, since a supervisor should read both short wordings whole; and tooltips and shortcuts, since the crew is mostly on phones. Lots is a plain list and not a data_table, whose phone cards would fit only a few lots on a screen.

## Putting it online
Stet's pages are experimental.

For a hosting service, run `stet release --verify --target x86_64-linux-gnu` and then `stet deploy docker`, which adds a Dockerfile and out/backup. Ship everything in out/, and give it these settings. `stet doc DEPLOY BACKUPS` has the rest.
- HOST=0.0.0.0 serves other machines, and PORT is 8080 by default. HOSTS lists the names that people call it by, separated by commas, such as notes.example.com or a router's nas.lan or nas.fritz.box. The server refuses any other, apart from an address or a local name such as localhost.
- STET_BEHIND_PROXY=https says that a proxy in front of it handles TLS. With no proxy, as on a local network, set it to `none`. Passwords and cookies then travel unencrypted.
- DATA is the folder that it saves in, which has to be on a disk that lasts. After the first start, set DATA_THERE=1, so that it won't start empty if that disk is missing. Back it up with `out/backup --from FOLDER --to NEW_FOLDER`, and never with cp. Do that before replacing a release that has no Full again, since it can't read this one's data. Have the crew reload too, since a page from that release can't follow this one's marks. A page from any release whose events lasted 16 hours has to be reloaded before it can set one.
- ADMIN_EMAIL and ADMIN_PASSWORD add a supervisor. Use an address that's yours, since its mail can reset the password. If no supervisor can sign in, a new address adds another. Supervisors can demote or disable each other.
- SMTP is the mail relay's HOST:PORT, and SMTP_LOGIN is user:password@HOST if it needs a login. MAIL_FROM is the sender's address, and SITE_URL is where a mail's links lead.
