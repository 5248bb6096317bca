# Reviews

## 9 January 2027, after "Put off a week"

I read the code and its claims, and drove the built page in Chromium, with a mouse, keys and an emulated touch screen, from 360 to 1920 px wide. I tried repeated presses, two tabs, Undo, an hour passing, a booking under way, odd numbers in a form, full storage, a list of 60 jobs, and files that were cut short, empty, nested or opened twice. On 60 random clusters of up to five servers, with freezes and a booking just put off, the worst wait, the average and the share all matched a model of my own. I found no wrong plan or figure. I didn't try a real phone or a killed browser.

Below, it's Mon 1 Mar 2027 09:00 UTC unless it says otherwise. "The trio" is the standbys db1 and db2 and the main server db3, each free only on Sat 00:00–06:00, with one copy to spare. Jobs A, B and C are on each in turn, and need 4 h of downtime and 2 h to undo. "All" is on every server, and needs 2 h and 1 h.

### Bugs

**1. Pressing "Put off a week" twice in one spot can cancel the booking.**

- Input: the trio, with A booked for Sat 6 Mar and B for Sat 13 Mar, in a window of 1024 × 768. Click the middle of A's "Put off a week". A second later, click again without moving the mouse.
- Right answer: A is on Sat 20 Mar. The ticket says "Pressing again adds another week". README.md says that another press can take a booking past a clash, that the button is kept under the pointer, and that a booking never vanishes unless you ask.
- What it did: as "Clashes" appeared, the button slid 87 px to the left, and "Cancel the booking" took its place. The second click canceled A. The page said so, and Undo brings it back until a reload. A double click there gave one week, where README.md promises two.
- Also seen: with taps at 820 × 1180 and 844 × 390, and with clicks four fifths of the way along the button at 1440 × 900 and 1920 × 1080. In the example at 1024 × 768, book "Swap disks" for Sat 6 Mar, and the third click near the button's right end cancels it. It didn't happen at 360 to 412 px.

**2. A second tap that was meant for a form can remove a job and its booking.**

- Input: the trio, with A booked, on a touch screen of 390 × 844. Scroll so that A's Remove button will lie under the right end of the form's Save, and open "Edit A". Tap there twice, 0.45 s apart. Or submit the form with the keyboard's Enter, and tap that spot 0.25 s later.
- Right answer: the form is saved, and A keeps its booking. README.md says that any tap in the half second after a form closes was meant for the form, that such a tap cancels nothing, and that a booking never vanishes unless you ask. The same taps over "Cancel the booking" do nothing.
- What it did: "Removed “A”, with its booking. Undo brings it back." A mouse click that closes the File menu does the same if it lands on Remove. Two taps 0.35 s apart did no harm.

### For the owner to decide

I saw each of these. They follow README.md, or it doesn't rule them out.

1. **Should a job's new plan ignore its own step that's under way?** Book "All" with db2 on Sat 6 Mar 00:00–03:00, and press "Plan again" at 00:30. The plan takes db1 down at 01:00, while db2 is still down and only one copy can be spared. It can be booked, which drops db2's step from the schedule. All that the page says is that the booking would be replaced.
2. **Should a plan change by itself when its arrival hour passes?** At 09:59, open A's "Could start Sat 6 Mar 00:00". A minute or two later the page is showing the worst arrival's plan, with no message, and "Book this plan" books Sat 13 Mar. Sat 6 Mar was still free.
3. **Which start should a partly done booking show?** Book "All" for 6 and 13 Mar, and put it off on Mon 8 Mar. db3 moves to Sat 20 Mar, but the list of jobs still says "Booked Sat 6 Mar 00:00".
4. **Should the message after a press mention a clash?** Put A off into a freeze, and it only says "Put off “A” to Sat 13 Mar 00:00. Undo brings it back." The booking is flagged in the list.
5. **Should a booking be able to hop over another?** With A on Sat 6 Mar and another job on db1 on Sat 13 Mar, every press is refused. The ticket has no such exception, but it keeps two steps off one server.
6. **Should a booking over 54 weeks away count?** With A put off that far, the worst wait is the 13 d 22 h of an empty calendar, with a warning beside it.
7. **Are 200 steps of Undo enough?** After 205 presses, Undo stopped five short. README.md and "Replace your cluster?" only say that it lasts until a reload or another tab's save.
8. **May the messages cover the button on a phone?** At 390 × 844, with the button 150 px from the bottom, two presses' messages covered it, and the next two taps did nothing.
9. **Is the search for the best hour fast enough?** With six servers and 12 freezes, a press restarted a search of 4 s with 72 booked steps, 12 s with 150 and 36 s with 300. The last held the page for up to 1.6 s at a time.
