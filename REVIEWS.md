# Reviews

## 2027-01-08, at ef7d6c1
One small bug. I found no wrong lot, lost data, leak or panic.

### What I tried
- **In scenes:** Change, Reopen and Full again in a row, with a double tap and a repeated request. A mark's form left open while someone else changed or reopened the mark, removed a lot or a vehicle, or reordered the vehicles, and across 4 a.m. Every tab with no signal, a demoted supervisor, inviting and withdrawing people who had already joined, and what an attendant's page is sent while a draft waits.
- **On the built server, with Chromium:** a book that the release before last marks saved, and that release's page left open through the upgrade. A stranger's calls, and 20 races of two Full agains against a mark that would close a circle. Odd names, notes, end times and addresses, an attendant's own pick reloaded in New York and Tokyo, and printing.
- **The largest book:** full lists, 500 rules, 30 drafts, and 40 marks with the longest notes. Look up, Lots, Rules, Drafts, Grid and History each opened in under a second.

### Bugs
**1. Full again is refused, though the last mark hasn't changed and the page is up to date.**
- *Input:* Start from the ticket's book. Sam reopens Lot A, and puts his phone away with Lots open, so that its tab is hidden. Sue taps Full again on Lot A, and that mark ends by itself at 4 a.m. Three days later Sam brings the tab back, with a signal, and waits two minutes. Lot A is open, with the same last mark as before. He taps Full again.
- *Right answer:* Lot A is full. The ticket says that one tap puts the mark back. NOTES.md refuses it only if the lot is full, the last mark has changed since the page last heard, or it would make a circle, and none of those is so.
- *What it did:* It saved nothing, and said "That wasn't saved, because this has changed since you opened it. Please check it and try again." Nothing on the row had changed. A second tap worked, but until then Lot A stays open, and its drivers are still sent there.
- It's the same if Sue reopens the lot before it ends. I saw it in scenes, and in Chromium on the built server with a mark that lasted three seconds.

### For the owner to decide
These look deliberate, or are gaps that README.md or NOTES.md names. I tried each, and each could hurt someone.
1. **Should today's event end at 4 a.m., as marks and picks do?** It lasts 16 hours. Concert was set at 7 p.m., and at 10:30 the next morning Ada's fresh page still picked it, and sent Season to Overflow. At a Football game that morning they belong in Lot C.
2. **Should Full again be refused for a circle that no driver would go round?** Lot A's last mark sends buses to Oversize and the rest to Garage. Garage is full, and sends buses to Lot A and the rest to Overflow. Every driver would reach an open lot, but the tap is refused, and the form doesn't accept Garage either. This is NOTES.md's open question.
3. **Should a rename stop Full again?** Sam's page had no signal, and showed "Garage". Sue renamed Garage "Deck", and Overflow "Garage". His tap went through, and sent drivers to Deck. An approval is refused in the same case.
4. **Should an attendant's own pick of an event last through a look at Rules?** With Football as today's event, Ada picked Concert and got Overflow for Season. After Rules and then Look up, she was back on Football with no notice, and got Lot C.
5. **Is asking for a reload enough after an upgrade?** A page from the release before last marks went on sending Suite to Lot A after that was marked full. Within five seconds it asked for a reload, in a notice that can be dismissed, and later it said "No signal".
6. **Is it all right that a reload with no signal loses the book?** The attendant gets the browser's error page until the signal is back. With a server that hung, going from Rules to Look up took nine seconds.
7. **Should a choice be allowed the name "Any"?** With a vehicle of that name, Rules listed "Suite Any Any Lot A" and "Suite Any Any Garage", though only the first is for every vehicle. A lot named "Lot A" with a Cyrillic A is also accepted beside Lot A.
8. **Should removing today's event from its list ask first?** It ends the event at once, and attendants get no lot until they pick another.

## 2027-01-08, at 6b4cad8
Five bugs, all on the screens. The first publishes a draft by accident, and the rest are small. I found no lost data, leak or panic. The code hasn't changed since the review above, so its bug and questions stand.

### What I tried
That review was mostly about marks, so I looked at the rest, all on the built server and with Chromium.
- **Drafts:** reloading and going Back in the editor, a rule approved under an open editor, clearing a field, sending back and sending again, retiring, and taps on a slow network or just after someone else's approval.
- **Grid, Rules and History:** all 8,000 cells of a 50-rule book against a separate model, which agreed. Sorting, searching, paging and made-up cursors. With 300 waiting drafts, Drafts took about a second to open or approve, and about four with the processor slowed four times.
- **Crew and accounts:** 30 races of two supervisors demoting each other, withdrawn and disabled invitations, an old reset link, odd addresses, and ADMIN_EMAIL naming a member. A shared phone, signing out with no signal, and signing in again after being disabled.
- **The server:** a data file cut short, changed or missing, a second server on the same folder, an invitation while mail was down and across a restart, and 300 connections following one mark.

### Bugs
Each starts from this book. The passes are Suite, Season and Day, the vehicles Car and Bus, and the events Football and Concert. Rule 1 sends Suite to Lot A, with "Gate 1". Rule 2 sends Season to Lot C, and rule 3 sends Season at a Concert to Overflow.

**1. Tapping Approve again on a slow network approves the next draft too.**
- *Input:* Lee has two drafts waiting: Season, Bus and Football to Oversize, and then Suite, Car and Football to Overflow. Sam has Drafts open at 390 by 760, and replies take a second. He taps Approve on the first. It hasn't gone after a second, so he taps the same spot again, 1.2 seconds after the first tap.
- *Right answer:* Only the first is approved. SPEC.md says that a draft changes nothing until the supervisor approves that exact wording, and Sam never chose the second.
- *What it did:* Both were approved. The second card had moved under his finger 0.16 seconds before the tap. Ada's sign for Suite and Car went from Lot A to Overflow, and History says that Sam approved it. He got two "is in force" toasts, and no question.
- It happened in all nine tries, by touch and by mouse, with the tap from just after the move to 1.3 seconds after it. If it's Sue's approval that moves the card, a tap within half a second is stopped, with "That changed just as you pressed it".

**2. After Back or a reload, the grid can show one event's answers under the names of others.**
- *Input:* Add the events Soccer, Baseball and Monster trucks, and rules that send Bus to Oversize, and Suite, Car and Monster trucks to Garage. At 390 by 760, open Grid and pick Monster trucks. Tap a "No answer" cell, then "Write a rule for this", and go Back. Or just reload.
- *Right answer:* The screen shows which event the answers are for.
- *What it did:* It showed Monster trucks' answers under the tabs Football, Concert and Soccer, with none of them picked. The picked tab was off the screen, and nothing else above the grid names the event. So Suite and Car seem to go to Garage, though at those three events they go to Lot A. With 20 events it's the same at 1200 pixels wide.

**3. Searching "Everything to fix" for a lot or a rule finds none of its conflicts.**
- *Input:* In the book of bug 2, nine rows name rule 4 and Oversize, as in "Rule 1 says Lot A, Rule 4 says Oversize". Search for "Oversize", or for "Rule 4".
- *Right answer:* Those nine rows, since they show those words.
- *What it did:* It found none, as if that lot or rule were in no conflict. Searching for "Bus" works.

**4. With lots named in Hebrew, a draft's effect points the wrong way.**
- *Input:* Add the lots "חניון צפון" (north) and "חניון דרום" (south), and a rule that sends Day to north. Draft Day at a Concert to south, and open "Changes the lot" on its card.
- *Right answer:* The arrow points from north to south.
- *What it did:* Each line has south on the left and north on the right, so its "→" points from the new lot to the old one. The draft's own wording is drawn correctly.

**5. A draft that only adds a space to a note is accepted.**
- *Input:* Lee opens "Change rule 1", types a space after "Gate 1", and sends it.
- *Right answer:* "That's what this rule says now." NOTES.md refuses a draft that changes nothing, and the draft's own card doesn't count this as a different note.
- *What it did:* The draft waited for Sam, as that rule's one open draft. Approving it added "Rule 1 changed" to History, with the same words before and after.

### For the owner to decide
1. **Should a new or retired rule say that it changes a note?** Only a changed rule does. A rule sent Suite and Bus to Lot A with "Low bridge: use Gate 9". The draft to retire it said only "No driver would be sent anywhere different", though those buses would then get rule 1's "Gate 1". A new rule that hides a note says the same.
2. **Should inviting someone again keep their role?** It's the only way to send a new link, and the form starts at Attendant. Cy was invited as a supervisor, and became an attendant that way, with no notice.
3. **Should an invitation say what it's for?** The mail is "You're invited" and a link, and names neither the app nor the supervisor. It ends "If you didn't expect this email, ignore it."
4. **Should a blank Braille character (U+2800) count as invisible in a name?** The server accepted a lot with just that name, and "Lot A" with one after it beside Lot A. It's unlikely to be typed by accident.
