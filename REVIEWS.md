# Reviews

## 2027-01-08, at ef7d6c1
One small bug. I found no wrong lot, lost data, leak or panic.

### What I tried
- **In scenes:** Change, Reopen and Full again in a row, with a double tap and a repeated request. A mark's form left open while someone else changed or reopened the mark, removed a lot or a vehicle, or reordered the vehicles, and across 4 a.m. Every tab with no signal, a demoted supervisor, inviting and withdrawing people who had already joined, and what an attendant's page is sent while a draft waits.
- **On the built server, with Chromium:** a book that the release before last marks saved, and that release's page left open through the upgrade. A stranger's calls, and 20 races of two Full agains against a mark that would close a circle. Odd names, notes, end times and addresses, an attendant's own pick reloaded in New York and Tokyo, and printing.
- **The largest book:** full lists, 500 rules, 30 drafts, and 40 marks with the longest notes. Look up, Lots, Rules, Drafts, Grid and History each opened in under a second.

### Bugs
**1. Full again is refused, though the last mark hasn't changed and the page is up to date.**
- *Input:* Start from the ticket's book. Sam reopens Lot A, and puts his phone away with Lots open, so that its tab is hidden. Sue taps Full again on Lot A, and that mark ends by itself at 4 a.m. Three days later Sam brings the tab back, with a signal, and waits two minutes. Lot A is open, with the same last mark as before. He taps Full again.
- *Right answer:* Lot A is full. The ticket says that one tap puts the mark back. NOTES.md refuses it only if the lot is full, the last mark has changed since the page last heard, or it would make a circle, and none of those is so.
- *What it did:* It saved nothing, and said "That wasn't saved, because this has changed since you opened it. Please check it and try again." Nothing on the row had changed. A second tap worked, but until then Lot A stays open, and its drivers are still sent there.
- It's the same if Sue reopens the lot before it ends. I saw it in scenes, and in Chromium on the built server with a mark that lasted three seconds.

### For the owner to decide
These look deliberate, or are gaps that README.md or NOTES.md names. I tried each, and each could hurt someone.
1. **Should today's event end at 4 a.m., as marks and picks do?** It lasts 16 hours. Concert was set at 7 p.m., and at 10:30 the next morning Ada's fresh page still picked it, and sent Season to Overflow. At a Football game that morning they belong in Lot C.
2. **Should Full again be refused for a circle that no driver would go round?** Lot A's last mark sends buses to Oversize and the rest to Garage. Garage is full, and sends buses to Lot A and the rest to Overflow. Every driver would reach an open lot, but the tap is refused, and the form doesn't accept Garage either. This is NOTES.md's open question.
3. **Should a rename stop Full again?** Sam's page had no signal, and showed "Garage". Sue renamed Garage "Deck", and Overflow "Garage". His tap went through, and sent drivers to Deck. An approval is refused in the same case.
4. **Should an attendant's own pick of an event last through a look at Rules?** With Football as today's event, Ada picked Concert and got Overflow for Season. After Rules and then Look up, she was back on Football with no notice, and got Lot C.
5. **Is asking for a reload enough after an upgrade?** A page from the release before last marks went on sending Suite to Lot A after that was marked full. Within five seconds it asked for a reload, in a notice that can be dismissed, and later it said "No signal".
6. **Is it all right that a reload with no signal loses the book?** The attendant gets the browser's error page until the signal is back. With a server that hung, going from Rules to Look up took nine seconds.
7. **Should a choice be allowed the name "Any"?** With a vehicle of that name, Rules listed "Suite Any Any Lot A" and "Suite Any Any Garage", though only the first is for every vehicle. A lot named "Lot A" with a Cyrillic A is also accepted beside Lot A.
8. **Should removing today's event from its list ask first?** It ends the event at once, and attendants get no lot until they pick another.
