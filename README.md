# Which Lot Today

A parking crew's answer book. Lot leaders write rules that send a driver to a lot by their pass, their vehicle and the kind of event, and see what each would change as they write it. A supervisor approves them, keeps the lists, and gets a grid of every combination that the rules forget or contradict. Attendants tap what's in front of them, and get the lot with its rule. When a lot fills, a supervisor marks it from **Lots**, and its drivers are sent on until 4 a.m. The next time, **Full again** puts that mark back in one tap. NOTES.md has the rules.

    ADMIN_EMAIL=you@example.com ADMIN_PASSWORD=… stet run --watch    # then open http://127.0.0.1:8081
    stet prove --thorough && stet test --thorough --scripts          # needs Node 22.15 and Chromium

Those two settings add the first supervisor. Sign in, fill in **Lists**, and invite the others from **Crew**. Until mail is set up, `stet run` prints each invitation's link in the log, and a built server can't invite anyone.

A page that's open goes on answering with no signal, and says how old its rules are. **Opening or reloading it needs a signal.** If the connection hangs and doesn't fail, moving to another screen can take half a minute.

## What's proved
About answers, for any rules and before any marks (share/matching.stet and share/coverage.stet):
- The rules that decide are just the matching ones that name the most conditions. It's a conflict exactly when two of them name different lots, and there's no answer exactly when no rule matches. The rules' numbers and order make no difference to the verdict.
- A driver whom one rule sends to a lot is only sent to another if a more specific rule says so.
- The search behind the grid's counts and its list of things to fix goes through each listed combination once, and no others. It reports each gap and conflict once, and nothing that has an answer.

About full lots (share/mark.stet and src/marks.stet):
- Marks change just the answers whose rules give a marked lot, and never give a marked lot. A driver follows each full lot's replacement for their vehicle in turn, and gets the last one's note. That Look up passes in the right marks and draws the result is only tested.
- A mark counts exactly until its end, and attendants are sent just those that count, as they're saved. That the page goes by the right time is only tested.
- A mark from the form is saved as it was asked for, but for 25 hours at most, and changes no rule, list or other mark that's still on. Each replacement is no lot, another lot that's open, or the one that those drivers had. That it ends at 4 a.m. is only tested.
- Marking, changing or reopening is refused unless the lot has just the mark that the supervisor's page sent as seen, or none if it saw none. That it's also refused after a mark has come and gone is only tested.
- No mutation makes marks lead in a circle, even across vehicles. For Full again, the server checks that on every tap, and what's proved is that the check finds just the circles.

About last marks (src/marks.stet, src/lists.stet and src/state.stet):
- Full again saves just the replacements and notes that the supervisor's page sent as seen, for 25 hours at most, and changes no rule, list or other mark that's still on. That the page sends what it drew, and that the mark ends at 4 a.m., are only tested.
- It's refused exactly when the lot is full, its last mark or its count of entries in the history isn't the one that was seen, the mark would have ended already, or it would make a circle. That the count catches the same mark coming and going is only tested.
- A mark that's reopened or ends is the lot's last mark, and Lots is sent it as it's saved. Only a new mark on that lot or a removal from a list changes it. That it lasts through a restart is only tested.
- Removing a choice forgets just the last marks that name that lot, and takes just that vehicle's own replacement out of the others. That a last mark never stops a removal is only tested.
- The marks that attendants are sent don't depend on any last mark.

About the book (src/access.stet and src/answers.stet):
- Attendants are sent each rule that's in force and each choice, once and as it's saved, and nothing else. The grid and the editor are sent the same. Their order is only tested.

About what a draft would do (share/impact.stet and src/review_spec.stet):
- Its effects are just the listed combinations whose verdict would change, each once. One counts as harmful exactly when it ends in a conflict or a gap.
- Approving it gives the verdicts that its preview gave, if the book hasn't changed in between. This assumes that rules are numbered from 1, which is checked on every change.
- The preview of several drafts has the rules that making each change in turn would leave, by number and with new ones last. That the grid keeps that order, and that approving them all gives the same answers, are only tested.

About an approval (src/review.stet):
- It's refused unless the draft is still waiting, with the revision, the wording and the choices' names that the supervisor's page sent as seen. That includes the old wording, which is shown as "Before". The history keeps both in those words.
- It leaves attendants with no new conflict or gap but those that the page sent as warned of, whatever has changed meanwhile. The server checks that on every approval, and refuses it otherwise. What's proved is that the check misses none.
- It saves just that wording, and changes no other rule, draft or list.

About today's event (src/today.stet):
- Setting or ending it is refused if one is still on that the supervisor's page didn't send as seen. Removing that event from its list ends it without that check.

About saved data, for every mutation (src/state.stet and src/main.stet):
- Only a supervisor changes the approved rules, the lists, the marks or today's event.
- A rule is added, changed or retired only as a waiting draft says. Outside state.stet the only way to do that is `State.publish`, which only an approval can call.
- Only its author words a draft, and only while they're a leader or a supervisor. All that a supervisor can do to someone else's is approve it, send it back with feedback, or discard it once it's sent back. So they can't take it over, change its reason or make it wait again.
- A draft's revision goes up whenever it changes.
- Every rule in force names only choices that are on the right lists, so none is removed while a rule names it.
- No choice is removed while a mark names it.
- Only a supervisor changes or removes a person's name.
- Each change to a rule has an entry in the history, with its number, reason and time, and its author and approver by the names that they had then.
- Each change to the name of a person or a choice has just one entry, with what was renamed, both names, the time, and who did it by the name that they had before.
- Each marking, change and reopening has just one entry, with the lot, the replacements and notes before and after, the time and who did it, by the names that they had then.
- No other entry is added, and none is ever changed or removed.

About what an entry says (src/history.stet):
- It depends only on the saved entry and on the earliest names on record for its people, which stand in where an earlier release saved none. No mutation changes either. One removes a name, as it withdraws an invitation, and Stet's sign-in only allows that for someone who never joined. That the upgrade records the right names is only tested.

About what attendants can learn (src/privacy.stet and src/access.stet):
- No reply or refusal that a query gives them depends on the drafts or the history. Each mutation about drafts refuses them in the same way, whatever drafts there are. This covers the calls that privacy.stet lists. Those that take `Staff`, and the mutations for accounts, are only tested, and timing isn't checked.
- The one function that opens a draft for a query or a mutation refuses attendants.

The proofs trust Stet's store and sign-in, and say nothing of a call that panics. Those about changes don't cover rows that another release saved.

## What's checked on every change
These aren't proved, but a change that breaks one saves nothing: the names on a list differ by more than case and outer spaces, rules are numbered from 1, a rule has one draft at a time, a retired rule stays retired, and only a supervisor names someone else who has no name yet.

## What's only tested
- Everything that the screens draw and do. That includes the grid's cells, each rule's counts, the warning before a harmful approval, that Approve sends the draft and the warning that were on the screen, even if they change while that warning is open, printing, that an attendant's own pick ends at 4 a.m., answering with no signal, and the line that then says how old the rules are. It also includes the list of lots with their last marks, and that the grid and drafts ignore marks. That a name which wraps stays beside its color, and that a mark ends on time on a slow clock with no signal, were only tried by hand.
- The order of the history, and that stores from before renames were recorded, from before marks and from before last marks still open (test/old_book, test/book_before_marks and test/book_before_last_marks).
- That allowed mutations succeed. src/model.tests compares drafts and approvals with a plain model, on generated steps, and src/marks_model.tests does the same for marks and last marks.
- The four list limits, that a choice stays while a draft names it, that a draft which repeats a rule or changes nothing is refused, that a name which differs only by spaces or invisible characters is refused, that feedback stays on a draft that's sent again, and how long today's event lasts.

The tests include races, lost replies, crashes, and a full book of 500 rules and 40 full lots on the built server.

## The code
share/ has the matching and the way on from a full lot, which are plain functions. src/ is the server: start at state.stet for the data and its rules, and access.stet for who may do what. site/src/ has a file for each screen. After changing a saved type, run `stet accept`.

The page uses Stet's look, icons, data_table, sortable, dialog, toasts, tabs and menus. It leaves out combobox, since the lists are short and a phone's own select is quicker; diff_view, since a supervisor should read both short wordings whole; and tooltips and shortcuts, since the crew is mostly on phones. Lots is a plain list and not a data_table, whose phone cards would fit only a few lots on a screen.

## Putting it online
Stet's pages are experimental.

For a hosting service, run `stet release --verify --target x86_64-linux-gnu` and then `stet deploy docker`, which adds a Dockerfile and out/backup. Ship everything in out/, and give it these settings. `stet doc DEPLOY BACKUPS` has the rest.
- HOST=0.0.0.0 serves other machines, and PORT is 8080 by default. HOSTS lists the names that people call it by, separated by commas, such as notes.example.com or a router's nas.lan or nas.fritz.box. The server refuses any other, apart from an address or a local name such as localhost.
- STET_BEHIND_PROXY=https says that a proxy in front of it handles TLS. With no proxy, as on a local network, set it to `none`. Passwords and cookies then travel unencrypted.
- DATA is the folder that it saves in, which has to be on a disk that lasts. After the first start, set DATA_THERE=1, so that it won't start empty if that disk is missing. Back it up with `out/backup --from FOLDER --to NEW_FOLDER`, and never with cp. Do that before replacing a release that has no Full again, since it can't read this one's data. Have the crew reload too, since a page from that release can't follow this one's marks.
- ADMIN_EMAIL and ADMIN_PASSWORD add a supervisor. Use an address that's yours, since its mail can reset the password. If no supervisor can sign in, a new address adds another. Supervisors can demote or disable each other.
- SMTP is the mail relay's HOST:PORT, and SMTP_LOGIN is user:password@HOST if it needs a login. MAIL_FROM is the sender's address, and SITE_URL is where a mail's links lead.
