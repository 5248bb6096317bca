# Reviews

Bugs 1 to 3 below have been fixed, and so have the faults in questions 1 and 2. The owner has settled the other questions as the page behaves. README.md says what holds today.

## 9 January 2027, after "Put off a week"

I read the code and its claims, and drove the built page in Chromium, with a mouse, keys and an emulated touch screen, from 360 to 1920 px wide. I tried repeated presses, two tabs, Undo, an hour passing, a booking under way, odd numbers in a form, full storage, a list of 60 jobs, and files that were cut short, empty, nested or opened twice. On 60 random clusters of up to five servers, with freezes and a booking just put off, the worst wait, the average and the share all matched a model of my own. I found no wrong plan or figure. I didn't try a real phone or a killed browser.

Below, it's Mon 1 Mar 2027 09:00 UTC unless it says otherwise. "The trio" is the standbys db1 and db2 and the main server db3, each free only on Sat 00:00–06:00, with one copy to spare. Jobs A, B and C are on each in turn, and need 4 h of downtime and 2 h to undo. "All" is on every server, and needs 2 h and 1 h.

### Bugs

**1. Pressing "Put off a week" twice in one spot can cancel the booking.**

- Input: the trio, with A booked for Sat 6 Mar and B for Sat 13 Mar, in a window of 1024 × 768. Click the middle of A's "Put off a week". A second later, click again without moving the mouse.
- Right answer: A is on Sat 20 Mar. The ticket says "Pressing again adds another week". README.md says that another press can take a booking past a clash, that the button is kept under the pointer, and that a booking never vanishes unless you ask.
- What it did: as "Clashes" appeared, the button slid 87 px to the left, and "Cancel the booking" took its place. The second click canceled A. The page said so, and Undo brings it back until a reload. A double click there gave one week, where README.md promises two.
- Also seen: with taps at 820 × 1180 and 844 × 390, and with clicks four fifths of the way along the button at 1440 × 900 and 1920 × 1080. In the example at 1024 × 768, book "Swap disks" for Sat 6 Mar, and the third click near the button's right end cancels it. It didn't happen at 360 to 412 px.

**2. A second tap that was meant for a form can remove a job and its booking.**

- Input: the trio, with A booked, on a touch screen of 390 × 844. Scroll so that A's Remove button will lie under the right end of the form's Save, and open "Edit A". Tap there twice, 0.45 s apart. Or submit the form with the keyboard's Enter, and tap that spot 0.25 s later.
- Right answer: the form is saved, and A keeps its booking. README.md says that any tap in the half second after a form closes was meant for the form, that such a tap cancels nothing, and that a booking never vanishes unless you ask. The same taps over "Cancel the booking" do nothing.
- What it did: "Removed “A”, with its booking. Undo brings it back." A mouse click that closes the File menu does the same if it lands on Remove. Two taps 0.35 s apart did no harm.

### For the owner to decide

I saw each of these. They follow README.md, or it doesn't rule them out.

1. **Should a job's new plan ignore its own step that's under way?** Book "All" with db2 on Sat 6 Mar 00:00–03:00, and press "Plan again" at 00:30. The plan takes db1 down at 01:00, while db2 is still down and only one copy can be spared. It can be booked, which drops db2's step from the schedule. All that the page says is that the booking would be replaced.
2. **Should a plan change by itself when its arrival hour passes?** At 09:59, open A's "Could start Sat 6 Mar 00:00". A minute or two later the page is showing the worst arrival's plan, with no message, and "Book this plan" books Sat 13 Mar. Sat 6 Mar was still free.
3. **Which start should a partly done booking show?** Book "All" for 6 and 13 Mar, and put it off on Mon 8 Mar. db3 moves to Sat 20 Mar, but the list of jobs still says "Booked Sat 6 Mar 00:00".
4. **Should the message after a press mention a clash?** Put A off into a freeze, and it only says "Put off “A” to Sat 13 Mar 00:00. Undo brings it back." The booking is flagged in the list.
5. **Should a booking be able to hop over another?** With A on Sat 6 Mar and another job on db1 on Sat 13 Mar, every press is refused. The ticket has no such exception, but it keeps two steps off one server.
6. **Should a booking over 54 weeks away count?** With A put off that far, the worst wait is the 13 d 22 h of an empty calendar, with a warning beside it.
7. **Are 200 steps of Undo enough?** After 205 presses, Undo stopped five short. README.md and "Replace your cluster?" only say that it lasts until a reload or another tab's save.
8. **May the messages cover the button on a phone?** At 390 × 844, with the button 150 px from the bottom, two presses' messages covered it, and the next two taps did nothing.
9. **Is the search for the best hour fast enough?** With six servers and 12 freezes, a press restarted a search of 4 s with 72 booked steps, 12 s with 150 and 36 s with 300. The last held the page for up to 1.6 s at a time.

## 9 January 2027, a second look

The code hasn't changed since the review above, so its two bugs are still open. I drove the built page in headless Chromium, and looked where that review didn't. The clock and "the trio" are as above.

These showed nothing wrong:

- The best hour, its runners-up, its promised gain and the jobs that never fit all matched a model of my own that grants every hour in turn. That was on 100 random clusters of up to four servers, with freezes and bookings.
- After each of 150 random presses, the answers, the lists and the weeks matched a freshly loaded tab's.
- The last edits outlasted a killed browser, even just after an earlier version's save was brought along.
- I also tried Back after another tab's save, blocked storage, a held Enter, Ctrl+Z in a form, dates typed key by key, time zones from UTC−8 to UTC+14, a page left open into the next year, and a saved file with odd names, a byte order mark or CRLF.
- With six servers and one freeze of 11 months, or until 9999, the best hour took about 2 s.

I didn't try a real phone, a browser with a window, other browsers or a screen reader.

### Bugs

**3. A click that closes a drop-down list also paints the hour that it lands on.**

- Input: the example, at 1440 × 900. Click "Copies that may be down at once", so that its list opens. Leave the number alone, and close the list by clicking Thu 02:00 in the week of orders-main, just above it.
- Right answer: the list closes, and the worst wait is still 14 d 23 h. README.md says that no hour is painted by a click or a tap that closes a menu, and that such a click books nothing, puts nothing off and cancels nothing. The same click with the File menu open paints nothing.
- What it did: that hour went from "Reduced service only" to "Free for downtime", and the worst wait fell to 9 d 1 h. There was no message, and it was still so after a reload. So the page plans downtime in an hour that no team agreed to. Undo only helps if she notices.
- Also seen: with an emulated tap, and with the chart's list of jobs. A click that closed that list also worked "Paint it in", "Book this plan", "Put off a week" and "Cancel the booking". The last three ignored a click that closed the File menu.
- The browser draws these lists, and some systems may keep the closing click from the page.

Bug 2 above reaches freezes too. A click that closes the File menu removes a freeze if it lands on that freeze's Remove.

### For the owner to decide

I saw each of these, and README.md doesn't clearly rule them out.

10. **Should a pinch or a swipe on a week paint?** In the trio at 390 × 844, an hour is 13 px wide. Spreading two fingers on a week didn't zoom, and painted 30 hours free. A swipe up didn't scroll, and painted 21. Neither gives a message, and the weeks fill most of a phone's first screen.
11. **Should scrolling past the chart change the plan?** At 390 × 844, open A's "Could start Sat 6 Mar 00:00", and then scroll with a swipe that starts on the chart. The page scrolled, but the arrival jumped to Sat 20 Mar 23:00, and "Book this plan" booked Sat 27 Mar. The plan did show the new dates.
12. **Should the weeks work in a high-contrast theme?** With forced colors emulated, every hour is an empty box, whether it's free, reduced or untouchable. The chart's freezes and the chosen brush's label can hardly be seen.
13. **Should servers with long names be told apart?** At 1440 px, the weeks of "prod-orders-postgres-replica-eu-west-1a" and "…-1b" are both headed "prod-orders-postgres-replica-eu-wes…", with no room left for the team. The timeline cuts them shorter still. It would be easy to paint or remove the wrong one.
14. **Should "A copy of db1" warn if another tab removes db1?** The choice goes blank, and the first Save adds a standby that's all untouchable, with no message. README.md promises a warning for "the server that a form is about".
15. **Should a damaged save be offered back?** With the browser's save cut short, the page says so and shows the example. After the next stroke the old text is still kept in the browser, but nothing on the page mentions it or can get it out.
