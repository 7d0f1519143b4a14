# Notes

## Rules that always hold

### Who may see and do what
- A **visitor** sees only the sign-in form. Nobody joins without a supervisor's invitation.
- An **attendant** looks up answers and reads the approved rules. They never see a draft.
- A **lot leader** also sees the grid, the history and everyone's drafts. They draft a new rule, a change to a rule, or its retirement.
- A **supervisor** also approves drafts or sends them back, keeps the lists of choices, says what today's event is, marks lots full, and manages the crew.
- Only a supervisor sets a name: their own, or anyone's from Crew.

### Answers
- A rule matches when each condition that it names is the one in front of the attendant. It may leave any of the three open, or all of them.
- The matching rule that names the most conditions wins. No condition counts for more than another, and a rule's age doesn't count.
- A tie between different lots is always shown as a conflict, even if one is full or both lead to the same place. The rules send nobody to a lot while an equally specific rule says another.
- Tied rules with the same lot are one answer, and show every note, even notes that disagree.
- If no rule matches, the app says so, and never guesses.
- No attendant is given a lot by an event that they picked before the last 4 a.m. by their phone's clock, unless it's today's event.
- The grid shows every combination that has no answer or has a conflict.
- Today's event ends at one moment for everyone, with or without a signal, and never more than 25 hours after it was set.

### Full lots
- Look up never shows a lot that the page has heard is still full, even for a moment, and marks never lead in a circle, even across vehicles.
- A mark changes no answer but those whose rules give a full lot. A less specific rule never takes over.
- Only a supervisor marks, changes or reopens a lot, and each time is in the history.
- Marking, changing or reopening is refused if that lot's mark has changed since the supervisor's page last heard.
- A mark ends at one moment for everyone, with or without a signal, and never more than 25 hours after it was saved.
- Once Lots has shown a lot as it now is for two seconds, the first tap on "Full again" or Reopen isn't refused as out of date.
- "Full again" saves no replacements or notes but those that the supervisor was shown.
- "Full again" is refused if it would make a circle, even across vehicles, such as Lot A's cars to Garage and Garage's buses to Lot A.
- A last mark changes no answer until a supervisor puts it back.
- The grid's cells and counts, its printout, a draft's effects and the approval's warning go by the rules alone. A mark never makes an approval fail.

### Drafts
- Only a supervisor changes what attendants see.
- A rule is added, changed or retired only by approving a waiting draft that says exactly that. An approval publishes that one draft, and no other.
- No tap on Approve publishes a draft within two seconds of the list changing under it.
- An approval is refused if the draft, or the name of anything in it, has changed since the supervisor saw it.
- An approval is refused if it would cause a conflict or a gap that the supervisor wasn't warned of.
- Only its author can change a draft's wording or its reason, or send it again. Its author never changes.
- A rule has at most one open draft, so one approval can't undo another unseen.

### History
- Every approval is in the history.
- No name changes unless a supervisor changes it, and every such change is in the history.
- What an entry says never changes, whoever or whatever is renamed later.

### Lists
- An approved rule only names choices that are on the right list.
- No two choices on a list have the same name, ignoring case, extra spaces and invisible characters.

## Other rules that a user would notice
- A rule gets its number when it's first approved, and keeps it through changes. A retired rule's number is never used again.
- A draft is refused if another approved rule has the same conditions and the same lot, or if it changes nothing.
- A supervisor may write drafts and approve their own. They may approve one that causes a conflict or a gap, after its warning.
- Every Approve is dimmed and does nothing for two seconds after the list of drafts changes on that screen, by anyone's doing. That's when a draft comes, goes or changes, or its effects do. Opening Drafts isn't a change. "Approve anyway" isn't paused, since its draft was chosen before the warning opened.
- Open drafts have no limit.
- Sending a draft back takes a reason. It can't be approved until its author sends it again, and the reason stays on it.
- Its author can withdraw a draft at any time. A supervisor can discard someone else's only after it has been sent back.
- A draft that retires a rule can't be edited. If it's sent back, withdraw it and ask again.
- What a draft would do is worked out against the approved rules, without the other drafts. The grid can preview all the waiting drafts together. It then lists rules by number, and new ones after them.
- A list holds up to 20 passes, vehicles or events, or 40 lots. A name has up to 30 characters, and a note or a reason up to 200.
- A draft that changes a rule's note, and no answer, says that attendants will see a different note.
- A choice can't be removed while a rule, a draft or a mark that's still on names it. A mark names its own lot, its replacements, and each vehicle that has its own.
- A supervisor marks a lot full from Lots, with no draft. A mark names a replacement lot or none, and any vehicle can have its own. Each of those can have a note. Lots shows where each vehicle ends up from each full lot.
- A newly chosen replacement must be another lot that's open. A changed mark may keep one that has since filled, but only for the drivers that it was already for. A vehicle that loses its own replacement goes with the others, even to one that's full.
- On Lots, an open lot shows its last mark, in today's names. That's the one that it had when it was last reopened, or when its mark ended by itself, however long ago. One that ended before last marks were kept may be missing.
- "Full again" puts the last mark back in one tap, even if a replacement has since filled. It's then a mark like any other, with one "Lot marked full" entry under whoever tapped. "Mark full" opens an empty form.
- "Full again" is refused if the lot is full, or if its last mark has changed since the page last heard, though a rename doesn't count. A refusal for a circle names the replacement that leads back to this lot.
- A tap on "Full again" or Reopen may be stopped once in the two seconds after someone else has changed what its row shows. A mark's form is stopped once however long ago the change came, since it hides the row.
- A last mark doesn't keep a choice on its list. Removing a vehicle takes just its own replacement out of each last mark. Removing a lot forgets, for good, each last mark that still names it.
- A driver whose lot is full goes to its replacement for their vehicle, and on from there if that's full too. The sign names the full lots, and has only the last replacement's note. If that's no lot, it says to ask the supervisor. The deciding rule shows below with its own lot and note.
- Rules tags a full lot as "Full". On screen, the grid has a line that names the full lots, and the dialog for a cell goes by the rules alone.
- A mark ends at the next 4 a.m. by the clock of the supervisor who last saved it, even if they changed nothing. Today's event has no effect on it.
- A page ends marks and today's event by the server's clock, from its first moment on. It can be late by as long as a reply takes, or by about a minute if the signal goes just as it opens. The times that it shows and sets allow for its own clock being wrong, to the nearest minute.
- A page that wakes, or whose clock is put forward, asks the server the time before it ends a mark. If it's offline, or has no answer in three seconds, it takes it that the time has really passed.
- Each marking, change and reopening adds one entry, with the lot, its replacements and notes before and after, who did it and when. A refused or unchanged mark adds none, nor does one that ends by itself.
- Today's event ends as a mark does, at the next 4 a.m. by the clock of the supervisor who set it. One that an earlier release set keeps its 16 hours. Look up gives the end by the phone's own clock.
- Today's event is picked for attendants. They can pick another, and are then told that it isn't today's. If their pick becomes today's event, it changes and ends with that.
- Anyone's own pick of an event ends at the next 4 a.m. by their phone's clock, with or without a signal, and a reload neither ends nor extends it. Look up then follows today's event, or gives no lot until one is picked. A bookmark or a link keeps the event only until then too.
- Setting or ending today's event is refused if it has changed since the supervisor's page last heard.
- A page that's open keeps answering with no signal, from the rules and marks that it last had, and Look up opens from any of its screens.
- Within a minute of losing the server, the header of every screen says "No signal. Rules as of 2:10 PM", with the date if it isn't today. That's when the page last knew its rules and marks to be current, to within a minute, by the phone's clock. The line can't be dismissed, and goes once the page has caught up. No notice about the signal covers a tab or a button.
- An entry keeps the names that its choices and people had when it was made. One that was saved before entries kept people's names has those that it showed at that upgrade. A draft shows its author's current name.
- People's names needn't be unique.
- A rename needs no draft, and shows everywhere at once. Each rename of a pass, vehicle, event, lot or person adds one entry, in time order among the approvals, with what was renamed, both names, who did it and when. Someone who renames themselves is given by their old name.
- A new color, a reordering, a refused rename and a name that's unchanged but for its outer spaces add no entry. Inviting someone again under another name is a rename.
- The grid names the picked event above its answers, and keeps that name in view as they're scrolled.
- Printing the grid gives one event's answers, with each pass's listed under its name.
