# Wanted, With a Reward

A wanted board for hard-to-find things. A seeker puts up a poster with a small reward, and members add tips, either fresh or building on up to three others. When the seeker marks the tip that worked, they can credit leads that it left out. The app draws the trail back through all of those, splits the reward among the people on it, and keeps track of who has been paid. It moves no money itself.

[NOTES.md](NOTES.md) has the rules, and what was decided where [the brief](SPEC.md) is silent.

## Starting it

    stet run --watch    # serves it at http://127.0.0.1:8081, and needs Node 22.15 or later
    stet prove --thorough
    stet test --thorough --scripts    # some of these need Chromium

It needs no settings and no data. Anyone can join, with a code that's mailed to them. `stet run` prints the mail, and so does a built server if you set SMTP=log.

To have someone in charge, set ADMIN_EMAIL and ADMIN_PASSWORD. Admins give roles, and can demote or disable each other. Staff hide spam, and invite and disable members.

## What's proved

The proofs are about calls that return, and take Stet's store and sign-in on trust. They say what can't go wrong when a request is accepted. Some things that they all rest on are only tested: that an allowed request is accepted, who counts as staff, and that the page shows what it's sent and sends what it showed.

For every trail and reward (share/trail.stet, share/split.stet, and src/payout.stet):
- A trail has the tip that's marked, the credited tips and all that they build on, and nothing else. It has each once, in order of number, with the marked one last.
- Each different member on it gets one share, and nobody else gets any. The shares are equal, apart from the leftover cents, which go to the marked tip's author. They add up to exactly the reward.

For single requests (`tips.add`, `tips.reply`, `finds.mark`, `posters.update`, `posters.undo_edit` and `poster_page.get`):
- A new tip is saved as building on just the tips that its request names. A find is saved with just the winner, credits and reward that its request names.
- A request to build on, credit or reply to a tip says what the person read, and is refused if the tip has been edited since. That the winning tip's words are the ones that the seeker read is only tested.
- No tip on a winning trail was added after the winner got its final words, whatever the clock did. A credited tip may still have been reworded later. If an earlier release saved the winner's last edit, all that's proved is that each credited tip has a lower number, or a date before that edit.
- Only a poster's seeker can undo its last edit, and only once. That puts back exactly the title, description, category, area and reward that the edit replaced, and changes nothing else on the poster but the date that it was edited. The request has to give that edit's id. That no two edits share an id, which is what stops an undo from an out-of-date screen, is only tested.
- An undo is offered just when there's an edit to undo, the reader is the seeker, and the poster is open and not hidden. It's still refused if it would shrink the reward once there are tips.
- A poster's screen is sent the saved winner, credits and shares, each tip's author and what it builds on, and whether each reply came before its tip was edited. That it gets the right names, tips' words and state of each payment is only tested.

For every change that the server can make, though not for rows that another release saved (src/rules.stet):
- The reward can't shrink once there are tips, and a tip can't be edited or retracted once any tip builds on it, alone or among others.
- Each edit of a poster's words or reward keeps what it replaced, for an undo. That's kept until the next such edit or the undo, so changing the photo doesn't lose it.
- A tip builds on at most three tips, which are different, earlier and on its poster. A find credits at most three, which are different and off the winner's own trail.
- Once a tip is edited, its reply is labeled as coming before the edit. Only the seeker can clear that label.
- Nobody both hides a tip and adds one on the same poster, in either order. Whoever has a tip there can't show a hidden one again either.
- No account is given another's name. Which names count as the same is only tested, with each of Unicode's characters. So is that a name needs a letter or a digit, and that "Admin" is reserved.
- A poster takes no new tips while its seeker is on the saved list of disabled accounts. Keeping that list in step with the accounts is only tested.
- The shares that are saved are the ones above. After that they never change, and nor do the winning tip, the credits and the reward.
- No poster or tip is deleted, and a tip keeps its author and what it builds on. A poster's tips are numbered from 1, with no gaps.
- No account posts as another, or adds a tip to its own poster.
- No account's count of posters for a day goes over the limit. That they're counted rightly, and that the limit is 50, is only tested.
- A poster that's found, called off or hidden takes no tips, replies or edits, and can't be marked found.
- A retracted or hidden tip can't be edited, replied to, built on, credited or marked. A retracted one never gets words again.
- Only its author edits a tip. Only its seeker changes a poster or replies to its tips. Hiding or showing either is the exception, which only staff can do, and not to their own tips or on their own posters.
- A poster or a tip keeps the date that it was posted. Editing its words or reward marks it as edited, for good.
- A payment is only recorded for someone who has a share. Only the seeker says that it was sent, and only its payee that it arrived, which is final.
- Only you can change how you're paid.
- News names the member who acted, and only you can mark yours as read. What it says, and which items are dropped to make room, is only tested.

For who may read what (src/privacy.stet, and claims on the queries):

| What's proved | Where that stops, and only tests go on |
|-|-|
| How you're paid makes no difference to any query's answer or refusal, except for you and a seeker who owes you a share that you haven't yet received. The only mutation that reads it is the one that changes it, which saves no copy. | That mutation's own answer. |
| A hidden tip's words and its reply make no difference to any query but the board's, unless the reader is staff and it isn't their own poster. The same goes for a retracted tip's reply, even for staff. | The board and its search. |
| What a poster's last edit replaced makes no difference to any query's answer or refusal, except for its seeker. | The answers and refusals of mutations, and that no mutation copies it anywhere else. |
| Your news lists and counts only your own notices, and no other query depends on anyone's. | That none of yours is left out, and their order. |
| A hidden poster's screen and photo go only to its seeker and staff. Nobody else gets its card on the board, or its title in their news or ledger. | That it doesn't affect track records, the board's count of pages, or other parts of an answer. |
| Your ledger lists only saved shares that you owe or are owed, at their saved amounts. | That none is left out, how far each payment has got, and that the name and payment details beside a share are the right person's. |

A query is a request that only reads, and a mutation is one that saves. "Any query" means those listed in `Query` in src/privacy.stet, which today is all but the staff's list of people and the two that tell you your role. None of these proofs covers timing, the length of a compressed answer, or what a mutation's answer or refusal gives away.

## What's checked as it runs

- Only staff can set someone else's name. That's checked at every change, as the proved rules on changes also are, apart from the one that names differ.
- Two proofs rest on a check that's made on every call: that a tip builds only on earlier ones, and that whoever hides something is the user that the change is made for.
- A start checks the numbers of tips that another release saved.

## What's only tested

Everything else. That includes:
- That an allowed request succeeds and saves what was asked. src/poster_page.tests compares generated lives of a poster with a plain model of the rules.
- That no route gives away an email address, payment details, a hidden poster's or tip's words, the words that an edit replaced, how a hidden search ended, or how much news you've read. Each is played twice with a different secret, and what outsiders are sent is compared.
- People acting at once, with 128 seeds for each race, and lost replies, restarts and disk faults.
- That earlier releases' data opens. test/upgrade_0002_shared_names.mjs starts the built server on some that has a shared name, replies, a hidden tip and a disabled seeker, test/upgrade_0003_single_trails.mjs on some with trails, a find, payments and an edit, test/upgrade_0004_no_undo.mjs on some with a poster that was edited before there were undos, and test/upgrade_0005_clashing_names.mjs on some with names that now clash or would be refused.
- That no string on the map runs through another pin, or along an unrelated string. site/src/map_layout.tests checks generated maps.
- That strings which cross don't look joined, and which pin the map opens at. Crossings are checked on those maps too, and test/crossings.mjs reads their pixels in Chromium.
- That a long trail stays quick. test/long_trail.mjs opens and marks 200 joined tips in Chromium, and prints how long each step took.
- That nobody else can use up your saves. src/news.tests leaves every screen showing while others act, and test/news_flood.mjs sends 1,900 items to an open News screen in Chromium.
- That what's typed can't reorder the app's own words. test/typed_text.mjs checks where each character is drawn on a tour of the screens in Chromium, and test/direction.mjs reads some lines in full.
- That every amount is whole and on one line. test/amounts.mjs takes that tour at 15 widths from 320 pixels, with the fonts of the machine that runs it.
- That a photo is drawn. test/photo.mjs uploads one to the built server from Chromium, and reads the screen's pixels.
- That no query holds every poster's words in memory at once, and that the server refuses an oversized photo.
- That visitors are kept out, the limits on tips, saves and news, the refusal of out-of-date screens, which section lists a poster, search, track records, who is told of what, and all that the page shows.

## Known limits

- One person can have several accounts, since anyone can join, and bo+1@ and bo+2@ count as different addresses. So they can take several shares, tip on their own poster, or multiply the daily limits. Thousands of tips make a poster slow to open, and tens of thousands of long posters make a search take seconds. Staff can disable such accounts, and share/joining.stet can make the board invitation only.
- Look-alike letters can still fool people. "Bo" with a Cyrillic "о", or "AI" beside "Al", counts as a different name, and so does one with an accent that's hard to see. Only "Admin" itself is reserved, so a member can be "Admin 2" if no admin is.
- Staff who compete can still read a tip that other staff hid. So one could hide a tip, and another post its words. Staff who have a tip on a poster can also still disable a rival.
- A seeker can reword a poster with no news to its tipsters, or read the tips and call it off.
- An undo is refused whole if it would shrink the reward of a poster with tips, so those words can't be got back.
- A found poster's photo can't be taken down by its seeker.
- A share can be $0.00, and is listed like any other.
- A seeker can credit any early tip, even an empty one or one that was reworded after the winner, and so shrink the others' shares. Every member can see whom they credited.
- Answers are compressed, so a payee who can watch a seeker's network can use their lengths to test guesses at another payee's payment details.

## Finding your way

Start at src/state.stet (what's saved), src/rules.stet (how it may change) and src/access.stet (who may do what). src/privacy.stet has only proofs. Most other files in src/ export what the screens in site/src/ call, and share/ has what both sides use.

The page uses Stet's look, data tables, tabs, dialogs, menus, toasts, tooltips, uploads, icons, zoomable pictures, and MultiSelect for choosing tips. It leaves out these parts:
- **tree_view,** for the tips. Its rows are labels to select, and a tip is a paragraph with links and a form.
- **zoomable,** for the map of trails. It starts by fitting the whole picture, which would make a long trail's pins too small to press, so the map scrolls.
- **combobox,** for the category. There are only seven, so a plain select does.

## Putting it online
Stet's pages are experimental, and `stet doc KNOWN.pages` lists their known bugs.

For a hosting service, run `stet release --verify --target x86_64-linux-gnu` and then `stet deploy docker`, which adds a Dockerfile and out/backup. Ship everything in out/, and give it these settings. `stet doc DEPLOY BACKUPS` has the rest.
- HOST=0.0.0.0 serves other machines, and PORT is 8080 by default. HOSTS lists the names that people call it by, separated by commas, such as notes.example.com or a router's nas.lan or nas.fritz.box. The server refuses any other, apart from an address or a local name such as localhost.
- STET_BEHIND_PROXY=https says that a proxy in front of it handles TLS. With no proxy, as on a local network, set it to `none`. Passwords and cookies then travel unencrypted.
- DATA is the folder that it saves in, which has to be on a disk that lasts. After the first start, set DATA_THERE=1, so that it won't start empty if that disk is missing. Back it up with `out/backup --from FOLDER --to NEW_FOLDER`, and never with cp. Do that before an upgrade too, since an earlier release may refuse what a later one has saved.
- ADMIN_EMAIL and ADMIN_PASSWORD add an admin. Use an address that's yours, since its mail can reset the password. If no admin can sign in, a new address adds another.
- SMTP is the mail relay's HOST:PORT, and SMTP_LOGIN is user:password@HOST if it needs a login. MAIL_FROM is the sender's address, and SITE_URL is where a mail's links lead.
