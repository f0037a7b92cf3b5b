# Scanned loan packet assembly

This is a TCP server that turns a bank branch's scans of a loan application into one ordered packet for the bank's analysts.

Staff often scan a thick application by feeding all the fronts, flipping the stack and feeding the backs, and scanners miss, repeat and jam sheets. The scanner sends the server each page with a label, such as its printed form name and page number. The server pairs the fronts with the backs, splits the documents at separator and cover sheets, and tells the branch which sheets to scan again. It releases the packet once every required page is there exactly once.

Some misfeeds leave no trace in the labels. Read "Known limits" to learn what can go wrong with your paper.

## Running it
Build the server, and start it with one branch and one analyst:

    stet build
    BRANCH_TOKENS=north:north-demo-token-1234 ANALYST_TOKENS=ann:ann-demo-token-123456 \
      tmp/main --listen 127.0.0.1:7070 --data data

Each variable is a comma-separated list of `name:token`. Make real tokens from 16 random bytes. The server doesn't encrypt, so put a TLS tunnel in front of it if branches reach it over a network.

## An example
A branch scans a three-page form named `app`, which is on two sheets. The scanner misses the back of the second sheet, so the server asks for that sheet again.

Connect with `nc 127.0.0.1 7070`, and send the lines that are marked `>`, without that mark. Each image here is one line of text, with its newline.

    > LOGIN north-demo-token-1234
    OK
    > OPEN loan app:3
    OK
    > PAGE loan fronts 1 app:1 4 f817a89f
    OK 0
    > PIECE loan fronts 1 0 4 f817a89f
    > one
    OK 4
    > PAGE loan fronts 2 app:3 6 ff46c5d8
    OK 0
    > PIECE loan fronts 2 0 6 ff46c5d8
    > three
    OK 6
    > PAGE loan backs 1 app:2 4 96170874
    OK 0
    > PIECE loan backs 1 0 4 96170874
    > two
    OK 4
    > FIT loan end FLIPPED fronts:2 backs:1
    OK 1 2
    > SHEETS loan
    OK 2
    1 app:1/app:2
    2 app:3/?
    > RESCANS loan
    OK 1
    replace:2 unpaired
    > RELEASE loan
    ERR incomplete
    > PAGE loan again 1 app:3 6 ff46c5d8
    OK 0
    > PIECE loan again 1 0 6 ff46c5d8
    > three
    OK 6
    > PAGE loan again 2 blank 6 e32eaeaf
    OK 0
    > PIECE loan again 2 0 6 e32eaeaf
    > white
    OK 6
    > FIT loan replace:2 DUPLEX again:2
    OK 3
    > RELEASE loan
    OK

An analyst then reads the packet, on another connection:

    > LOGIN ann-demo-token-123456
    OK
    > RELEASES 0
    OK 1
    1 north loan
    > MANIFEST 1
    OK 3
    1 1 app app:1 4 f817a89f
    1 2 app app:2 4 96170874
    1 3 app app:3 6 ff46c5d8
    > FETCH 1 1 2
    OK 4 96170874
    two

## The protocol
A request is one line of words, and the first has to be `LOGIN token`. The reply is `OK …` or `ERR word`, and a listing is `OK n` followed by n lines. Names are 1 to 64 of `a-z`, `0-9`, `-`, `_` and `.`. A checksum is a CRC-32 (as in zlib) in hex.

| A branch sends | To |
|-|-|
| `OPEN packet form:pages …` | Start a packet, with its required forms in the order of release. |
| `PAGE packet run position label size checksum` | Announce a page, and learn how many of its bytes have arrived. Positions count from 1 in scanning order. Another image at the same position starts the page again. |
| `PIECE packet run position offset size checksum`, then the bytes | Send the page's next piece, and learn the new total. |
| `RUN packet run` | List `position label received size`, to see where to resume. |
| `FIT packet place scan` | Put finished runs into the stack, and get the new sheets' numbers. |
| `SHEETS packet` | List `number front/back`. `?` is an unknown side, and a front by itself has an empty back. |
| `RESCANS packet` | List `place fault form:first-last …`, where the ranges are pages that weren't seen. |
| `RELEASE packet` | Release the packet, if there's nothing to rescan. Only analysts see the release's number, since it counts every branch's releases. |

- A **label** is `form:number`, `unlabeled` (content without both of those), `blank`, `separator` or `cover=name:count`, with a count from 1 to 3,999.
- A **place** is `end`, `before:N`, `after:N` or `replace:N,M,…`. Sheets to replace have to be next to each other, and may give way to any number of new ones.
- A **scan** is `FLIPPED fronts:count backs:count`, `DUPLEX run:count` (each front and then its back), `BACKS run:count` or `FRONTS run:count` (see "Rescanning one side"), or `NOTHING`, which only takes sheets out. Each count is the scanner's own count of that run's pages.

| An analyst sends | To |
|-|-|
| `RELEASES after` | List `release branch packet` for up to 100 releases after that number. Start from 0. |
| `MANIFEST release` | List `document page form label size checksum`, in order. If the document has no printed page, the form is `*` and its cover's name, as in `*stubs`, or just `*` if it has no cover. |
| `FETCH release document page` | Get `OK size checksum`, and then the image. |

### Working through a rescan list
Go from the top. For each line, scan the sheets that it names and the pages that it lists, and `FIT` them at the line's place. A sheet such as `?/blank` is the paper that lies between its neighbors. Scan each piece of paper only once, and leave out spare copies. **If one copy of a sheet is under a cover and another is under none, keep the one under the cover,** even if its line comes later: scan it there, and leave it out at the other line. Begin with a separator or a cover if the place is `end`. Then ask again, since one fault can hide another. If the same sheets come back `unpaired`, scan them `DUPLEX`: upside-down sheets, or two documents with one form name, can make good runs look out of step. If a line needs more than one run can hold, fit the first run at its place and the next `after` the last new sheet.

| Fault | Meaning |
|-|-|
| `unpaired` | The runs disagreed, and the labels don't say which sides belong together. Page numbers say so only for a required form. |
| `stuck` | The front and the back are from different sheets, as they are if a cover label has anything else on its other side. |
| `unexpected` | The page number is past the end of its form. |
| `duplicate` | A required page is on more than one sheet. If a stretch with a required page is followed at once by one that `SHEETS` lists with the same labels, as after a jam, every sheet of both is named. Or two covers have one name, and each gets a line with its document. |
| `missing` | Required pages belong here. The line also names the sheets beside them that may be those pages misread: unlabeled ones, and those of forms that aren't required. A form that wasn't seen at all is asked for at `end`, once the list has no `replace` line. |
| `separator` | One form follows another, so a separator has to be added here. Under a cover, the line names the cover and its whole document instead (see "Covers"). |
| `miscount` | A cover's document has more or fewer sheets than the cover says. |

### Covers
A **cover** is a sheet with the same label on both sides, such as `cover=stubs:2`. Its **document** is the sheets after it, blank ones included, up to the next cover, separator or the end. The count is of those sheets, not of their pages, and leaves out the cover. A cover acts as a separator and isn't released. Its name has nothing to do with the required forms, but has to differ from the packet's other covers' names.

Put one ahead of each document, in place of a separator. A sheet that's left out or fed twice then shows as a `miscount`, and a side that a flipped scan misses costs only its own document. If it's a cover's side, it costs at most that cover and the documents on either side. A document whose own labels look out of step is still asked for, as it is without covers. A packet may mix covers with plain separators, but a miss anywhere in the scan can then also cost the documents on both sides of each plain separator.

In this example, a new packet requires `app:2`. The back of the first pay stub is missed, and the bank statement needs no rescan. The example leaves out the `OPEN` and the uploads of both runs, so it doesn't run by itself:

    > FIT loan end FLIPPED fronts:8 backs:7
    OK 1 2 3 4 5 6 7 8 9
    > SHEETS loan
    OK 9
    1 cover=app:1/cover=app:1
    2 app:1/app:2
    3 cover=stubs:2/cover=stubs:2
    4 unlabeled/?
    5 unlabeled/?
    6 ?/blank
    7 cover=bank:2/cover=bank:2
    8 unlabeled/unlabeled
    9 unlabeled/unlabeled
    > RESCANS loan
    OK 1
    replace:4,5,6 unpaired

A cover's own line comes after the others, and only once none of those names the cover, its document or the separator that ends it. It's a `duplicate` if another cover has its name, or else a `miscount` if its count is wrong, or else a `separator` if its document has two forms. Scan the cover and its whole document again, with a new cover if the old one was wrong. **First compare the line's sheets with the paper,** since the fit replaces just those:
- If they run on into the next document, its cover or separator was missed. Scan that and the next document too.
- If some belong to an earlier document, they were fed again. Leave them out.
- If they stop at a separator inside the document, make a cover that counts only that far.
- If the paper really has two forms under one cover, give each a cover of its own.

### Rescanning one side
If a `replace` place names only unpaired sides, it's enough to scan the side that went wrong:
- `BACKS run:count` keeps the named fronts, and the run takes the place of any named backs. As after a flip, it has the last sheet's back first.
- `FRONTS run:count` keeps the named backs, and the run takes the place of any named fronts. It has the first sheet's front first.

Scan that side of **all the paper at the place,** in the same order as before, and not just the side that was missed. In the example under "Covers", the paper has two pay stubs, and the line has two fronts but one back. This carries on from there, so it too leaves out the uploads of the first scan:

    > RESCANS loan
    OK 1
    replace:4,5,6 unpaired
    > PAGE loan again 1 blank 6 e32eaeaf
    OK 0
    > PIECE loan again 1 0 6 e32eaeaf
    > white
    OK 6
    > PAGE loan again 2 blank 6 e32eaeaf
    OK 0
    > PIECE loan again 2 0 6 e32eaeaf
    > white
    OK 6
    > FIT loan replace:4,5,6 BACKS again:2
    OK 10 11
    > RESCANS loan
    OK 0

Sheets 10 and 11 are `unlabeled/blank`, with the fronts that were first sent. The kept sides and the run are paired as the two runs of a `FLIPPED` scan are. So if they disagree, as when the run misses a side too, the sides that are in doubt come back `unpaired`, under new numbers.

These scans get `ERR syntax` at `end`, `before` or `after`, and `ERR paired` if a named sheet isn't an unpaired side. An `unpaired` line can name such a sheet, if it's faulty and next to the unpaired ones. Scan both sides for that line.

### Errors
src/rejection.stet explains most errors, and those change nothing. `restart` means that a page's pieces didn't add up to its checksum, so it has to be sent again from 0. `busy` means try later. After `down` or no reply, a write may or may not have happened, and it's safe to send again: it then succeeds, or gets `offset`, `fitted` or `stale` if it had been saved, or `released` if the packet has been released since. The connection closes after `syntax`, `denied`, `busy` and `down`, or ten minutes of silence.

## Known limits
The server never looks at an image, so it can only find what the labels show. In the examples here, `a` is a required form and `s` is one that isn't, `a:1/a:2` is a sheet with its front and back, `u` is `unlabeled`, and `[x:2]` is a cover.

### A page can be lost, doubled or misfiled with no warning
This can happen to an unlabeled page, or to a page of a form that isn't required, if the misfeeds look like a clean scan or like a smaller fault. Each of these limits is an exception to the rule that every page is released once. Where a page gets another's image, it's also an exception to the rule that analysts get just what was scanned for that page.

There are two ways to make this less likely. A `DUPLEX` scan can't get out of step, so it's the safer way to scan unlabeled sheets, though it can still miss or repeat one. A cover catches any misfeed that changes how many sheets its document has.

**Sheets that are skipped or fed again**
- A sheet with no required page is lost if both runs miss it or stick at it. A statement is released as `s:1 s:3`, though its labels show the gap.
- Sheets that are fed again are doubled if none of them has a required page. A pay stub that's fed twice looks just like two pay stubs.
- If sheets are fed again, but not straight after their first copies, only those with required pages are reported as duplicates. The same goes if the copies don't have the same labels in the same order, as when one is turned over, misread or left out, or is listed once as `a:1` and once as `a:1/blank`.
- If no page of a form was seen, the form is asked for at the `end`. Any of its unlabeled sheets that were seen stay behind as another document, unless staff take them out and scan them with the form.

**Fronts that get the wrong backs**
- Two misfeeds can cancel out, if nothing between them shows it. A sheet shows it if it fed properly, the right way up, and has two printed pages whose labels no other sheet has. So does a separator, if all the separators have two sides and fed properly.
- If the stack wasn't reversed, or sheets changed places between the runs, and no label shows it, the backs are paired by position. A pay stub's back can then be released in a form.
- If a required form has upside-down sheets in a flipped scan, as in `a:1/u u/a:2`, its odd page and the next are paired though they're from two sheets. If the runs differ in length, that's an exception to the rule against pairing by guesswork. Each required page is still released once, but those sheets' unlabeled sides can be lost or doubled.
- A rescan of one side can have as many pages as there are kept sides without being the same sheets in the same order, and no label may show it. That happens if the kept run missed a side too and the new one is just as short, if the kept run missed one side and repeated another, or if the paper was moved in between. If in doubt, scan both sides.
- `BACKS` or `FRONTS` isn't refused for a run that doesn't match the kept sides, or that's shorter than the sides that give way. Those are gone even if they were the good ones, so a short rescan of the side that was fine can lose a sheet that the server had seen.

**Misread labels**
- If a one-page form's name is misread, the form is asked for at the `end`. The misread sheet is released too, with its attachments, as another document.
- A misread label that puts a flipped scan's runs out of step can move an unlabeled sheet, though the lists mend the required pages. That's an exception to the rule that doing what's asked completes the packet, and it never happens in a `DUPLEX` scan. There are two cases:
  - **The sheet can be out of order in its document** if the misread makes sides of two sheets look like a required form's odd page and the next, and it lies between them.
  - **The sheet can end up in another document** if a page is read with another required form's name, and it lies between two such sides or comes after that page. If `a:1 a:2 u separator b:1/b:2` has `b:2` read as `a:2`, then `u` can be released in `b`.

**What a cover doesn't catch,** unless a required page shows it
- The count stays right if one sheet is left out and another of the same document is fed twice, or if sheets change places, within a document or between two.
- Misfeeds within one document can leave each run with the right count, as when the fronts miss one sheet and repeat another. That document is paired by position even if the whole runs differ in length, since the rule against guesswork trusts a cover's count.
- One skip across a cover can leave a right count. If `[x:2] u u [y:1] u` loses its third and fourth sheets, one sheet is lost and `y`'s is released as `x`'s.
- A cover can be wrong by just as much as the scan is.
- A cover can be left out along with its whole document. If only the cover is, its document goes uncounted, and shows only if it runs on from another cover's.
- If staff rescan a cover's line without the comparison that "Covers" describes, the next document is lost if its cover was missed, and the sheets after a stray separator are doubled.
- Sheets ahead of the first cover, or after a plain separator, aren't counted at all.

### A list can ask for more than it should
These are exceptions to the rule that staff are asked to rescan only where something is wrong, and that doing so completes the packet. The first two are also exceptions to the rule that with covers, a missed side costs only its own document.
- A clean flipped scan is asked for again if its labels look out of step, as with `a:4/a:3 a:2/a:1`, or two statements of 3 and 4 pages with one form name and no covers. Scan it `DUPLEX`.
- If one form has two covers, a missed side can cost both documents. With `[x:2] a:1 a:2 [y:2] a:3 a:4` and the front `a:3` missed, that page is asked for under `x`, and both documents then come back as `miscount`. Give each form one cover.
- The lists go round in a circle if a form is also scanned ahead of its cover, as in `a:1/a:2 [app:1] a:1/a:2`, and staff keep the first copy. Keep the copy that's under the cover.

### Uploading and fetching
- Another image with the same size and CRC-32, at the same position of a run, is taken for the old one, which stays. By chance, that's one in four billion. It's an exception to the rule that analysts get just what was scanned for each page.
- A page that's announced by mistake can't be withdrawn. `FIT` then gets `ERR count`, so send the run again under another name.
- A packet's required forms can't be changed. If they're wrong, open another packet.
- A piece has at most 256 KiB, and at least 4 KiB unless it's a page's last. A page has at most 32 MiB, and a run 4,000 pages.
- A packet may require 100 forms of 1,000 pages, but holds at most 4,000 sheets, where an unpaired side counts as half of one.
- A packet takes 20,000 uploaded pages, which is two and a half scans of the thickest. After that, `PAGE` gets `ERR full`, and the branch has to open another packet.
- A request has to arrive within 60 s, with its piece, or the connection closes with no reply. On a slow link, send smaller pieces.
- Fetching all of the largest release takes some tens of seconds, since a packet and a release are each stored as one row. While those fetches are pipelined, a new connection can wait some seconds.

## What's proved and what's tested
The proofs are about the labels that the server was given, and not about the paper. They cover the calls that return, and take the storage library on trust. They stop short of reading a request and writing its reply.

**These are proved:**
- **Sides aren't paired by guesswork.** If two runs disagree in length, or their labels show that they're out of step, a front gets a back in only three cases. They're the two sides of a cover, or both runs match their cover's count, or they're an odd page and the next of a required form. Runs that agree are paired by position.
- **Pairing loses, repeats and moves no side,** apart from dropping empty backs. Both of these points hold for a rescan of one side too, and no side that gave way stays.
- **A fit replaces only the sheets that it names,** and puts the new ones at just that place.
- **A piece counts only if it has the right checksum** and starts where its page has got to. Such a piece is accepted if its size is within the limits.
- **A packet can be released exactly when its rescan list is empty.** It then has each required page exactly once, no unpaired side, and a separator or a cover between any two forms. Each cover has its count of sheets, a name of its own and at most one form.
- **A release has each page with content just as often as the stack does.** The required documents come first, each with its printed pages in order.
- **A released packet never changes,** and a command changes no packet but its own.
- **Other packets make no difference to the reply** to `OPEN`, `RELEASE`, `SHEETS` or `RESCANS`. That doesn't cover `ERR busy`, `ERR down` or timing.

Every write also checks that a fitted page's image hasn't changed, and isn't saved otherwise.

**These are only tested,** by examples, by a slow model of the rescan list, and by a model branch with an unreliable scanner:
- The server finds the pairs that covers and labels allow, and goes by the packet's own required forms and the named place when it does.
- The list asks for the right sheets, and is empty for a good packet.
- Doing what the lists ask completes the packet after sides are missed, sheets are fed again or a label is misread, apart from the known limits. Even the thickest packet has room for its rescans after one missed side.
- Unlabeled pages, and forms that aren't required, are released in the right document and the right place.
- Each `FETCH` gives the bytes that were scanned for its page, and confirmed writes survive races, crashes and power failures.
- A refused request gets the right error, and a refused fit leaves its run free to be fitted.
- Branches and analysts can do only what they may, and the replies to `PAGE`, `PIECE`, `RUN` and `FIT` show nothing of another branch.
- The largest page, packet and rescan go through the built server.

`stet prove --thorough` checks the proofs, and `stet test --thorough --scripts` runs the tests.
