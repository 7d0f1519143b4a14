# Notes

## Rules that always hold

### Who may see and do what
- A **visitor** sees only the sign-in form. Nobody joins without a supervisor's invitation.
- An **attendant** looks up answers and reads the approved rules. They never see a draft.
- A **lot leader** also sees the grid, the history and everyone's drafts. They draft a new rule, a change to a rule, or its retirement.
- Only a **supervisor** changes what attendants see. They approve drafts or send them back, keep the lists, set today's event, mark and reopen lots, manage the crew, and set anyone's name, including their own.

### Answers
- A rule matches when each condition that it names is the one in front of the attendant. It may leave any of the three open, or all of them.
- The matching rule that names the most conditions wins. No condition counts for more than another, and a rule's age doesn't count.
- A tie between different lots is always shown as a conflict, even if one is full or both lead to the same place. Tied rules with the same lot are one answer, with every note, even notes that disagree.
- If no rule matches, the app says so, and never guesses.
- The grid shows every combination that has no answer or has a conflict.

### Full lots
- Look up never shows a lot that the page has heard is still full, even for a moment.
- Marks never lead in a circle, even across vehicles, such as Lot A's cars to Garage and Garage's buses to Lot A.
- A mark changes no answer but those whose rules give a full lot. A less specific rule never takes over.
- The grid's cells, dialogs, counts and printout, a draft's effects and its approval all go by the rules alone.
- Marking, changing or reopening is refused if that lot's mark has changed since the supervisor's page last heard.
- A last mark changes no answer until **Full again** puts it back, with just the replacements and notes that the supervisor was shown. That takes one tap, even if a replacement has since filled. It's refused if the lot is full, if it would make a circle, or if the last mark has changed since the page last heard, though a rename doesn't count.
- Once Lots has shown a lot as it now is for two seconds, the first tap on its Full again or Reopen isn't refused as out of date. Before that, a tap may be stopped once.

### What ends at 4 a.m.
- A mark or today's event ends at the next 4 a.m. by the clock of the supervisor who last saved it, even if they changed nothing. That's one moment for everyone, with or without a signal, and never more than 25 hours on.
- Anyone's own pick of an event ends at the next 4 a.m. by their phone's clock, with or without a signal. A reload neither ends nor extends it, and a bookmark or a link keeps it only until then. Look up then follows today's event, or gives no lot until one is picked.

### Drafts
- A rule is added, changed or retired only by approving a waiting draft that says exactly that. An approval publishes that one draft, and no other.
- Every Approve is dimmed and does nothing for two seconds after a draft on that screen comes, goes or changes, or its effects do, by anyone's doing. Opening Drafts isn't a change. "Approve anyway" isn't paused, since its draft was chosen before the warning opened.
- An approval is refused if the draft, or the name of anything in it, has changed since the supervisor saw it, or if it would cause a conflict or a gap that they weren't warned of.
- Only its author can change a draft's wording or its reason, or send it again. Its author never changes.
- A rule has at most one open draft, so one approval can't undo another unseen.

### History
- Each approval, each rename of a person or a choice, and each marking, change and reopening of a lot adds one entry, in time order. It says who did it and when, and what was there before and after.
- An entry keeps the names that were in use just before it was made, whoever or whatever is renamed later.

### Lists
- An approved rule only names choices that are on the right list.
- No two choices on a list have the same name, ignoring case, extra spaces and invisible characters.

## Other rules that a user would notice

### Rules and drafts
- A rule gets its number when it's first approved, and keeps it through changes. A retired rule's number is never used again.
- A draft is refused if another approved rule has the same conditions and the same lot, or if it changes nothing. There's no limit on how many are open.
- A supervisor may write drafts and approve their own. They may approve one that causes a conflict or a gap, after its warning.
- Sending a draft back takes a reason, which stays on it. It can't be approved until its author sends it again.
- Its author can withdraw a draft at any time. A supervisor can discard someone else's only after it has been sent back.
- A draft that retires a rule can't be edited. If it's sent back, withdraw it and ask again.
- What a draft would do is worked out against the approved rules, without the other drafts. If it changes a rule's note and no answer, it says that attendants will see a different note.
- The grid can preview all the waiting drafts together. It then lists rules by number, and new ones after them.
- The grid keeps the picked event's name in view above its answers. Printing it gives that event's answers, with each pass's listed under its name.

### Marks
- A mark needs no draft. It names a replacement lot or none, and any vehicle can have its own. Each of those can have a note.
- A newly chosen replacement must be another lot that's open. A changed mark may keep one that has since filled, but only for the drivers that it was already for. A vehicle that loses its own replacement goes with the others, even to one that's full.
- A mark's form is stopped once if someone else has changed that mark, however long ago, since it hides the row.
- A driver whose lot is full goes to its replacement for their vehicle, and on from there if that's full too. The sign names the full lots, and has only the last replacement's note. If that's no lot, it says to ask the supervisor. The deciding rule shows below with its own lot and note.
- Lots shows where each vehicle ends up from each full lot. Rules tags a full lot as "Full", and on screen the grid has a line that names them.
- On Lots, an open lot shows its last mark, in today's names. That's the one that it had when it was last reopened or its mark ended, however long ago, though one from before last marks were kept may be missing. Once it's put back, it's a mark like any other, under the name of whoever tapped. If it would make a circle, the refusal names the replacement that leads back.

### Today's event
- Today's event is picked for attendants. They can pick another, and are then told that it isn't today's. If their pick becomes today's event, it changes and ends with that.
- Setting or ending it is refused if it has changed since the supervisor's page last heard.

### Signal and clocks
- With no signal, a page answers from the rules and marks that it last had, and Look up opens from any of its screens.
- Within a minute of losing the server, the header of every screen says "No signal. Rules as of 2:10 PM", with the date if it isn't today. That's when the page last knew its rules and marks to be current, to within a minute, by the phone's clock. The line can't be dismissed, and goes once the page has caught up. No notice about the signal covers a tab or a button.
- A page ends marks and today's event by the server's clock, from its first moment on. It shows and sets their ends by its own clock, and allows for that being wrong, to the nearest minute.
- A page that wakes, or whose clock is put forward, asks the server the time before it ends a mark. If it's offline, or has no answer in three seconds, it takes it that the time has really passed. For today's event it takes that at once, until the server says otherwise.

### Lists, names and the history
- A list holds up to 20 passes, vehicles or events, or 40 lots. A choice's name has up to 30 characters, and a note or a reason up to 200.
- A choice can't be removed while a rule, a draft or a mark that's still on names it. A mark names its own lot, its replacements, and each vehicle that has its own.
- A last mark doesn't keep a choice on its list. Removing a vehicle takes just its own replacement out of each last mark. Removing a lot forgets, for good, each last mark that still names it.
- A rename needs no draft, and shows at once everywhere but the history. Inviting someone again under another name is a rename. People's names needn't be unique.
- The history gets no entry for a refusal, a new color, a reordering, a name that only differs by its outer spaces, or a mark that's saved unchanged or ends by itself.
