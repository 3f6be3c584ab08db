# Notes

## Open questions
None.

## Rules that always hold

### Who may see and do what
- A visitor can join or sign in, and sees nothing of the board.
- No new account gets a name that another has, even when two people join at once, or by adding an invisible character.
- Nobody acts in another's name. Only its seeker edits a poster, undoes that, calls it off, replies to its tips or marks one, and they can't add a tip to it. Only its author edits or retracts a tip.
- Staff can hide other people's posters and tips, and show them again, but can't reword them or change what's owed. Nobody both hides a tip and adds one on the same poster, in either order.
- How you'd like to be paid is seen only by you, and by a seeker who owes you a share that you haven't yet received. Your news is seen only by you, your email address only by staff, and the words that an edit replaced by nobody but its seeker.
- Nothing that other people do uses up your saves.
- What a member types never changes how the app's own words and amounts read.

### Posters and tips
- No poster or tip is ever deleted, so a trail always leads back to its start.
- A tip is fresh, or builds on up to three different earlier tips on the same poster. Who wrote it, when, and what it builds on never change.
- Tips are added and edited only while the poster is open. One can't be edited or retracted once any tip builds on it, even one by its own author.
- An edited tip always says so, and a reply from before the edit is never shown without the mark "Replied before this tip was edited".
- An undo puts back exactly what the poster's last edit changed, or else changes nothing.

### Rewards
- The reward can't shrink once the poster has a tip, even a retracted or hidden one, and even by an undo.
- The winning trail is the tip that worked, the tips that the seeker credited, and all that they build on. None of them was posted after the winner got its final words.
- The reward is split equally among the different people on that trail, and nobody else gets any. Leftover cents go to the winner's author, even if a credited tip has a higher number, so the shares add up to exactly the reward.
- The shares are the ones that the seeker saw when confirming. They never change after that, and nor do the reward, the credits and the trail.
- A payment is only recorded for someone who has a share. Only the seeker can say that it was sent, and only its payee that it arrived, which is final.

## Other rules

### Names
- Only visible letters, digits and their accents or vowel signs tell names apart, in any script. Case doesn't, and nor do signs such as ² and ½. A name with no visible letter or digit is refused, before any code is mailed.
- An invited or disabled account holds its name too, until an invitation is withdrawn. Someone who is joining gets their name, or learns that it's taken, when they bring their code, which then works for another name. An admin added by ADMIN_EMAIL gets the first of "Admin", "Admin 2" and so on that's free.
- A name can't be changed, except by inviting someone again before they've accepted. An account keeps one that now clashes or would be refused, and can be invited again under it.

### Posters
- A seeker can reopen a search that they called off. Meanwhile it stays readable, and is listed only for them and its tipsters.
- A seeker can undo an open poster's last edit, with no redo and no time limit. That puts back the title, description, category, area and reward, and counts as an edit for the poster's date and for news of a raise. A change of photo isn't an edit, and nor is a save that changes nothing. An edit from before there were undos can't be undone.
- An undo is refused if the poster has been edited since what the screen shows, even back to the same words. Once the screen shows the newer edit, one press undoes that.
- No screen or search shows a retracted tip's words, or those that an edit replaced, though the server's data files and backups may still have them.
- A poster has at most one photo, which the page redraws as a JPEG of up to 1,200 pixels a side, without its location. The server refuses any other format or size.
- While its seeker is disabled, an open poster leaves the board's open section and says that they're away. Its tipsters still find it under My tips, and can edit or retract theirs. It doesn't count as called off, and enabling the seeker brings it back.

### Tips, credits and replies
- The seeker can mark a tip in the middle of a thread, and the tips that build on it then earn nothing.
- A credited tip has a lower number than the winner, or was posted before the winner was last edited. Saving a tip unchanged isn't an edit. For an edit from before there were credits, the dates decide, and the same millisecond is too late.
- Of the tips that are credited or built on together, one may lie behind another. The picker finds them by a phrase from their number, author and words, and lists a typed number's tip first.
- A new tip, a credit or a reply is refused once if a tip that it relies on was edited meanwhile, even if the edit was undone. So is a new tip if the reward was lowered. The person keeps their words and choices. An edit that was undone doesn't stop a request to retract that tip, or to mark it as the winner.
- A chosen tip that's then retracted or hidden stays chosen, and the request is refused until it's taken off or shown again.
- A reply says that a tip is getting warm, is a dead end, or that the seeker isn't sure. It earns nothing, and doesn't lock the tip or stop it from winning. Whoever can't read a tip can't read its reply.
- Changing any part of a tip marks its reply, which is then not highlighted as warm, and the seeker gets news when the mark appears. Any new reply clears it, though the tipster only gets news of one that differs. A reply from before there were marks has one if its tip was ever edited.

### Hiding
- Shares are still owed on a hidden poster, and to the author of a hidden tip that lies on a winning trail. A hidden tip can't be retracted. A hidden poster is left out of everyone's track record until it's shown again, so that staff can undo a sham find.
- Staff can't hide or show a tip on a poster where they have one, even a retracted or hidden one. Hiding a tip bars them from adding one there for good, even after showing it again or ceasing to be staff, and the page warns them first. Showing a tip or hiding a whole poster bars nobody, and nor does a tip that was hidden before there was this rule.

### What the screens show
- The list shows each tip once, under the highest-numbered tip that it builds on, and indents up to four steps. A winning trail is in order of number with the winner last, says which tips were credited, and never suggests that a tip built on one that it didn't.
- The map has a string from each tip to each that it builds on, and a dashed one for each credit. No string runs through another pin, and where two cross, one passes under. Picking a pin lights just its trail.
- The map opens at the pin whose shares are under it, or at the winner's, without moving the page. An open map moves when a winner is marked, but not for a new tip.
- Every member can see a found poster's shares, and whether each is owed, sent or received. Either side can put a sent share back to owed.
- A poster shows how many things its seeker has found, how many shares their payees have confirmed, and how many searches with tips they've called off. The top 25 finders are ranked by winning trails, and then by what they've earned, paid or not.
- The board's search looks for every word in a poster's title, description and area, and ignores what's typed after 400 bytes. It ignores commas, full stops, colons, semicolons, question and exclamation marks, quotes and brackets (not < and >) at the ends of a word. In any order, ties list the newest first.
- News isn't mailed, and each author who is built on gets one item. Opening News or pressing an item marks it all as read, which is one save if any was unread. An item that arrives while it's showing is marked "New", and stays unread until then.
- Characters that only set the direction of text have no effect in a name, and in anything else can reorder only that text. Hebrew and Arabic read from right to left.
- Every amount is whole, on one line and not cut off, at any width from 320 pixels. A price that's too long for its line is drawn smaller.

### Limits
- A member can put up 50 posters in a day, which ends at midnight UTC, add 20 tips to one poster, and have 1,000 photos, of 100 MB in all. They can save 2,000 changes in 24 hours, and can still read and sign in after that.
- A title, an area or a shop has up to 80 characters, a description 2,000, a tip 1,000, and a note 300. A price can't be below zero.
- Each member keeps 100 items of news. To make room, the oldest read one goes, or else the oldest from whoever has sent the most.
