# Scanned loan packet assembly

A TCP server that assembles loan paperwork from interrupted scanner runs. It pairs fronts with reversed backs, splits documents at separator and cover sheets, tells the branch which sheets to rescan, and releases the ordered packet to the bank's analysts.

## Running it

    stet build
    BRANCH_TOKENS=north:north-demo-token-1234 ANALYST_TOKENS=ann:ann-demo-token-123456 \
      tmp/main --listen 127.0.0.1:7070 --data data

Each variable is a comma-separated list of `name:token`. Make real tokens from 16 random bytes. The server doesn't encrypt, so put a TLS tunnel in front of it if branches reach it over a network.

## An example
Connect to port 7070, as with `nc`, and send the lines marked `>`. Each image here is one line of text, with its newline. The back of the second sheet gets missed.

    > LOGIN north-demo-token-1234
    OK
    > OPEN loan app:3
    OK
    > PAGE loan fronts 1 app:1 4 f817a89f
    OK 0
    > PIECE loan fronts 1 0 4 f817a89f
    > one
    OK 4
    > PAGE loan fronts 2 app:3 6 ff46c5d8
    OK 0
    > PIECE loan fronts 2 0 6 ff46c5d8
    > three
    OK 6
    > PAGE loan backs 1 app:2 4 96170874
    OK 0
    > PIECE loan backs 1 0 4 96170874
    > two
    OK 4
    > FIT loan end FLIPPED fronts:2 backs:1
    OK 1 2
    > SHEETS loan
    OK 2
    1 app:1/app:2
    2 app:3/?
    > RESCANS loan
    OK 1
    replace:2 unpaired
    > RELEASE loan
    ERR incomplete
    > PAGE loan again 1 app:3 6 ff46c5d8
    OK 0
    > PIECE loan again 1 0 6 ff46c5d8
    > three
    OK 6
    > PAGE loan again 2 blank 6 e32eaeaf
    OK 0
    > PIECE loan again 2 0 6 e32eaeaf
    > white
    OK 6
    > FIT loan replace:2 DUPLEX again:2
    OK 3
    > RELEASE loan
    OK

Then, on another connection:

    > LOGIN ann-demo-token-123456
    OK
    > RELEASES 0
    OK 1
    1 north loan
    > MANIFEST 1
    OK 3
    1 1 app app:1 4 f817a89f
    1 2 app app:2 4 96170874
    1 3 app app:3 6 ff46c5d8
    > FETCH 1 1 2
    OK 4 96170874
    two

## The protocol
A request is one line of words, and the first has to be `LOGIN token`. The reply is `OK …` or `ERR word`, and a listing is `OK n` followed by n lines. Names are 1 to 64 of `a-z`, `0-9`, `-`, `_` and `.`. A checksum is a CRC-32 (as in zlib) in hex.

| A branch sends | To |
|-|-|
| `OPEN packet form:pages …` | Start a packet, with its required forms in the order of release. |
| `PAGE packet run position label size checksum` | Announce a page, and learn how many of its bytes have arrived. Positions count from 1 in scanning order. Another image at the same position starts the page again. |
| `PIECE packet run position offset size checksum`, then the bytes | Send the page's next piece, and learn the new total. |
| `RUN packet run` | List `position label received size`, to see where to resume. |
| `FIT packet place scan` | Put finished runs into the stack, and get the new sheets' numbers. |
| `SHEETS packet` | List `number front/back`. `?` is an unknown side, and a front by itself has an empty back. |
| `RESCANS packet` | List `place fault form:first-last …`, where the ranges are pages that weren't seen. |
| `RELEASE packet` | Release the packet, if there's nothing to rescan. Only analysts see the release's number, since it counts every branch's releases. |

- A **label** is `form:number`, `unlabeled` (content without both of those), `blank`, `separator` or `cover=name:count`, with a count from 1 to 3,999.
- A **place** is `end`, `before:N`, `after:N` or `replace:N,M,…`. Sheets to replace have to be next to each other, and may give way to any number of new ones.
- A **scan** is `FLIPPED fronts:count backs:count`, `DUPLEX run:count` (each front and then its back), `BACKS run:count` or `FRONTS run:count` (see "Rescanning one side"), or `NOTHING`, which only takes sheets out. Each count is the scanner's own count of that run's pages.

| An analyst sends | To |
|-|-|
| `RELEASES after` | List `release branch packet` for up to 100 releases after that number. Start from 0. |
| `MANIFEST release` | List `document page form label size checksum`, in order. If the document has no printed page, the form is `*` and its cover's name, as in `*stubs`, or just `*` if it has no cover. |
| `FETCH release document page` | Get `OK size checksum`, and then the image. |

### Working through a rescan list
Go from the top. For each line, scan the sheets that it names and the pages that it lists, and `FIT` them at the line's place. A sheet such as `?/blank` is the paper that lies between its neighbors. Scan each piece of paper only once, and leave out spare copies. **If one copy of a sheet is under a cover and another is under none, keep the one under the cover,** even if its line comes later: scan it there, and leave it out at the other line. Begin with a separator or a cover if the place is `end`. Then ask again, since one fault can hide another. If the same sheets come back `unpaired`, scan them `DUPLEX`: upside-down sheets, or two documents with one form name, can make good runs look out of step. If a line needs more than one run can hold, fit the first run at its place and the next `after` the last new sheet.

| Fault | Meaning |
|-|-|
| `unpaired` | The runs disagreed, and the labels don't say which sides belong together. Page numbers say so only for a required form. |
| `stuck` | The front and the back are from different sheets, as they are if a cover label has anything else on its other side. |
| `unexpected` | The page number is past the end of its form. |
| `duplicate` | A required page is on more than one sheet. If a stretch with a required page is followed at once by one that `SHEETS` lists with the same labels, as after a jam, every sheet of both is named. Or two covers have one name, and each gets a line with its document. |
| `missing` | Required pages belong here. The line also names the sheets beside them that may be those pages misread: unlabeled ones, and those of forms that aren't required. A form that wasn't seen at all is asked for at `end`, once the list has no `replace` line. |
| `separator` | One form follows another, so a separator has to be added here. Under a cover, the line names the cover and its whole document instead (see "Covers"). |
| `miscount` | A cover's document has more or fewer sheets than the cover says. |

### Covers
A **cover** is a sheet with the same label on both sides, such as `cover=stubs:2`. Its **document** is the sheets after it, blank ones included, up to the next cover, separator or the end. The count is of those sheets, not of their pages, and leaves out the cover. A cover acts as a separator and isn't released. Its name has nothing to do with the required forms, but has to differ from the packet's other covers' names.

Put one ahead of each document, in place of a separator. A sheet that's left out or fed twice then shows as a `miscount`, and a side that a flipped scan misses costs only its own document. If it's a cover's side, it costs at most that cover and the documents on either side. A document whose own labels look out of step is still asked for, as it is without covers. A packet may mix covers with plain separators, but a miss anywhere in the scan can then also cost the documents on both sides of each plain separator.

Here the back of the first pay stub is missed, and the bank statement needs no rescan:

    > FIT loan end FLIPPED fronts:8 backs:7
    OK 1 2 3 4 5 6 7 8 9
    > SHEETS loan
    OK 9
    1 cover=app:1/cover=app:1
    2 app:1/app:2
    3 cover=stubs:2/cover=stubs:2
    4 unlabeled/?
    5 unlabeled/?
    6 ?/blank
    7 cover=bank:2/cover=bank:2
    8 unlabeled/unlabeled
    9 unlabeled/unlabeled
    > RESCANS loan
    OK 1
    replace:4,5,6 unpaired

A cover's own line comes after the others, and only once none of those names the cover, its document or the separator that ends it. It's a `duplicate` if another cover has its name, or else a `miscount` if its count is wrong, or else a `separator` if its document has two forms. Scan the cover and its whole document again, with a new cover if the old one was wrong. **First compare the line's sheets with the paper,** since the fit replaces just those:
- If they run on into the next document, its cover or separator was missed. Scan that and the next document too.
- If some belong to an earlier document, they were fed again. Leave them out.
- If they stop at a separator inside the document, make a cover that counts only that far.
- If the paper really has two forms under one cover, give each a cover of its own.

### Rescanning one side
If a `replace` place names only unpaired sides, it's enough to scan the side that went wrong:
- `BACKS run:count` keeps the named fronts, and the run takes the place of any named backs. As after a flip, it has the last sheet's back first.
- `FRONTS run:count` keeps the named backs, and the run takes the place of any named fronts. It has the first sheet's front first.

Scan that side of **all the paper at the place,** in the same order as before, and not just the side that was missed. In the example under "Covers", the paper has two pay stubs, and the line has two fronts but one back:

    > RESCANS loan
    OK 1
    replace:4,5,6 unpaired
    > PAGE loan again 1 blank 6 e32eaeaf
    OK 0
    > PIECE loan again 1 0 6 e32eaeaf
    > white
    OK 6
    > PAGE loan again 2 blank 6 e32eaeaf
    OK 0
    > PIECE loan again 2 0 6 e32eaeaf
    > white
    OK 6
    > FIT loan replace:4,5,6 BACKS again:2
    OK 10 11
    > RESCANS loan
    OK 0

Sheets 10 and 11 are `unlabeled/blank`, with the fronts that were first sent. The kept sides and the run are paired as the two runs of a `FLIPPED` scan are. So if they disagree, as when the run misses a side too, the sides that are in doubt come back `unpaired`, under new numbers.

These scans get `ERR syntax` at `end`, `before` or `after`, and `ERR paired` if a named sheet isn't an unpaired side. An `unpaired` line can name such a sheet, if it's faulty and next to the unpaired ones. Scan both sides for that line.

### Errors
src/rejection.stet explains most errors, and those change nothing. `restart` means that a page's pieces didn't add up to its checksum, so it has to be sent again from 0. `busy` means try later. After `down` or no reply, a write may or may not have happened, and it's safe to send again: it then succeeds, or gets `offset`, `fitted` or `stale` if it had been saved, or `released` if the packet has been released since. The connection closes after `syntax`, `denied`, `busy` and `down`, or ten minutes of silence.

## Known limits
The server never looks at an image, so it can only find what the labels show. In the examples here, `a` is a required form and `s` is one that isn't, `a:1/a:2` is a sheet with its front and back, `u` is `unlabeled`, and `[x:2]` is a cover.

### A page can be lost, doubled or misfiled with no warning
This can happen to an unlabeled page, or to a page of a form that isn't required, if the misfeeds look like a clean scan or like a smaller fault. Each of these limits is an exception to the rule that every page is released once. Where a page gets another's image, it's also an exception to the rule that analysts get just what was scanned for that page.

There are two ways to make this less likely. A `DUPLEX` scan can't get out of step, so it's the safer way to scan unlabeled sheets, though it can still miss or repeat one. A cover catches any misfeed that changes how many sheets its document has.

**Sheets that are skipped or fed again**
- A sheet with no required page is lost if both runs miss it or stick at it. A statement is released as `s:1 s:3`, though its labels show the gap.
- Sheets that are fed again are doubled if none of them has a required page. A pay stub that's fed twice looks just like two pay stubs.
- If sheets are fed again, but not straight after their first copies, only those with required pages are reported as duplicates. The same goes if the copies don't have the same labels in the same order, as when one is turned over, misread or left out, or is listed once as `a:1` and once as `a:1/blank`.
- If no page of a form was seen, the form is asked for at the `end`. Any of its unlabeled sheets that were seen stay behind as another document, unless staff take them out and scan them with the form.

**Fronts that get the wrong backs**
- Two misfeeds can cancel out, if nothing between them shows it. A sheet shows it if it fed properly, the right way up, and has two printed pages whose labels no other sheet has. So does a separator, if all the separators have two sides and fed properly.
- If the stack wasn't reversed, or sheets changed places between the runs, and no label shows it, the backs are paired by position. A pay stub's back can then be released in a form.
- If a required form has upside-down sheets in a flipped scan, as in `a:1/u u/a:2`, its odd page and the next are paired though they're from two sheets. If the runs differ in length, that's an exception to the rule against pairing by guesswork. Each required page is still released once, but those sheets' unlabeled sides can be lost or doubled.
- A rescan of one side can have as many pages as there are kept sides without being the same sheets in the same order, and no label may show it. That happens if the kept run missed a side too and the new one is just as short, if the kept run missed one side and repeated another, or if the paper was moved in between. If in doubt, scan both sides.
- `BACKS` or `FRONTS` isn't refused for a run that doesn't match the kept sides, or that's shorter than the sides that give way. Those are gone even if they were the good ones, so a short rescan of the side that was fine can lose a sheet that the server had seen.

**Misread labels**
- If a one-page form's name is misread, the form is asked for at the `end`. The misread sheet is released too, with its attachments, as another document.
- A misread label that puts a flipped scan's runs out of step can move an unlabeled sheet, though the lists mend the required pages. That's an exception to the rule that doing what's asked completes the packet, and it never happens in a `DUPLEX` scan. There are two cases:
  - **The sheet can be out of order in its document** if the misread makes sides of two sheets look like a required form's odd page and the next, and it lies between them.
  - **The sheet can end up in another document** if a page is read with another required form's name, and it lies between two such sides or comes after that page. If `a:1 a:2 u separator b:1/b:2` has `b:2` read as `a:2`, then `u` can be released in `b`.

**What a cover doesn't catch,** unless a required page shows it
- The count stays right if one sheet is left out and another of the same document is fed twice, or if sheets change places, within a document or between two.
- Misfeeds within one document can leave each run with the right count, as when the fronts miss one sheet and repeat another. That document is paired by position even if the whole runs differ in length, since the rule against guesswork trusts a cover's count.
- One skip across a cover can leave a right count. If `[x:2] u u [y:1] u` loses its third and fourth sheets, one sheet is lost and `y`'s is released as `x`'s.
- A cover can be wrong by just as much as the scan is.
- A cover can be left out along with its whole document. If only the cover is, its document goes uncounted, and shows only if it runs on from another cover's.
- If staff rescan a cover's line without the comparison that "Covers" describes, the next document is lost if its cover was missed, and the sheets after a stray separator are doubled.
- Sheets ahead of the first cover, or after a plain separator, aren't counted at all.

### A list can ask for more than it should
These are exceptions to the rule that staff are asked to rescan only where something is wrong, and that doing so completes the packet. The first two are also exceptions to the rule that with covers, a missed side costs only its own document.
- A clean flipped scan is asked for again if its labels look out of step, as with `a:4/a:3 a:2/a:1`, or two statements of 3 and 4 pages with one form name and no covers. Scan it `DUPLEX`.
- If one form has two covers, a missed side can cost both documents. With `[x:2] a:1 a:2 [y:2] a:3 a:4` and the front `a:3` missed, that page is asked for under `x`, and both documents then come back as `miscount`. Give each form one cover.
- The lists go round in a circle if a form is also scanned ahead of its cover, as in `a:1/a:2 [app:1] a:1/a:2`, and staff keep the first copy. Keep the copy that's under the cover.

### Uploading and fetching
- Another image with the same size and CRC-32, at the same position of a run, is taken for the old one, which stays. By chance, that's one in four billion. It's an exception to the rule that analysts get just what was scanned for each page.
- A page that's announced by mistake can't be withdrawn. `FIT` then gets `ERR count`, so send the run again under another name.
- A packet's required forms can't be changed. If they're wrong, open another packet.
- A piece has at most 256 KiB, and at least 4 KiB unless it's a page's last. A page has at most 32 MiB, and a run 4,000 pages.
- A packet may require 100 forms of 1,000 pages, but holds at most 4,000 sheets, where an unpaired side counts as half of one.
- A packet takes 20,000 uploaded pages, which is two and a half scans of the thickest. After that, `PAGE` gets `ERR full`, and the branch has to open another packet.
- A request has to arrive within 60 s, with its piece, or the connection closes with no reply. On a slow link, send smaller pieces.
- Fetching all of the largest release takes some tens of seconds, since a packet and a release are each stored as one row. While those fetches are pipelined, a new connection can wait some seconds.

## How sure it is
The proofs are about the labels and the sides that the server was given, and not about the paper. "Known limits" says where the two can differ.

**Proved of pairing** (pairing.stet):
- Runs are paired by position if they *agree*: they have one length, and their labels don't show that they're out of step. NOTES.md says what shows that.
- Runs that disagree are cut into parts at covers, or are one part if there are none. Two sides make a cover only if no other page in either run has their label.
- A part is paired by position if both runs have just its cover's count of sides there, they agree there, and they have no separator or cover label there.
- In any other part, a front gets a back only if they're an odd page and the next page of one required form, and each label appears just once in that part of its run. So page numbers never pair a form that isn't required. That doesn't prove that they were one sheet.
- Between those pairs, a front is said to have an empty back only if all the fronts there have one, and none has a cover label.
- Each front and each back is kept once, in order, apart from those empty backs. So a flipped scan takes half a sheet of room for each side that was scanned.

It's only tested that those covers and pairs are found, and not just left for a rescan, that covers which changed order between the runs aren't paired, and that `FIT` goes by its own packet's required forms.

**Proved of a rescan of one side** (pairing.stet): the kept sides and the new run are paired by the rules above, as two runs. The new sheets have each of those sides once and in order, apart from empty backs, and no side that gave way. Pairing them is refused exactly when a named sheet isn't an unpaired side. It's only tested that `FIT` takes the kept sides from its own place, and keeps the fronts for `BACKS` and the backs for `FRONTS`.

**Proved of a fit** (stacks.stet): it keeps every sheet that it doesn't name, unchanged and in order, and puts exactly the scanned sheets at the named place, under new numbers. The stack refuses it only if that place isn't there or it would be over its limit of sheets, and is then unchanged.

**Proved of a piece** (uploads.stet): it's counted only if it has the right checksum and starts where its page has got to. Such a piece is never refused if its size is within the limits. It's only tested that a page gets `restart` only when its pieces don't add up to its checksum.

**Proved of a release** (rescans.stet, documents.stet and `release_packet`):
- An open packet can be released exactly when its rescan list is empty.
- The list is empty only if the stack has each required page exactly once, no unpaired side, a separator between any two forms, and no sheet with two forms on it, or with content and a separator. That a good packet's list does come out empty is only tested.
- A packet is released only if each cover's document has exactly as many sheets as the cover says and at most one form, and no two covers have one name. Every sheet with a cover label is then a cover. No cover gets a line of its own if all of that holds for all of them.
- No list has both an `end` line and a `replace` line. It's only tested that an unseen form is asked for once there's no `replace` line.
- What's saved is assembled from the packet's own sheets. The required documents come first, in the order that was asked for, each with its printed pages in order.
- Every page with content is in the release just as often as it's in the stack, whether or not it's labeled or required, and no other page is. Which document it goes in is only tested, unless it's a required page.

**Proved of branches** (commands.stet and privacy.stet). That a request is run for the branch that signed in is only tested.
- A command or a piece changes no other packet, nor its pages or their images. Once its own packet is released, it changes nothing at all.
- The reply to `OPEN`, `RELEASE`, `SHEETS` or `RESCANS`, even a refusal, depends on no other packet. `ERR busy`, `ERR down` and timing aren't covered.

**Proved of all that's saved,** for every command (state.stet), and checked on every write too.
- A released packet's sheets and documents never change, and nor do any packet's required forms.
- In a saved release, each required document has each of its pages exactly once, and no other document has any of them. This holds because each release is checked first, by a check that's proved to be exact.

The proofs are about calls that return, and take the store's own code on trust. They stop short of parsing a request and writing its reply.

**Checked on every write,** which isn't saved otherwise: a fitted page's image never changes.

**Only tested:**
- That unlabeled pages, and the forms that aren't required, are released in the right place.
- What a rescan list asks for, by examples, by a slow model of which sheets are faulty, and by a model branch with an unreliable scanner. Required pages come out once and in order after any misfeeds. Unlabeled pages do too, each in its own document, after misfeeds other than those under "Known limits". That includes any stretch with a required page that's fed twice in a row.
- Which covers get a line, by the same slow model, and the names that they give in a manifest. With one right cover on each form or other document, the model branch is asked only for what "Covers" says when it misses a side, and recovers from any one sheet that's left out, and from any stretch that's fed twice in a row.
- That documents which aren't required keep their own pages after any one missed side, even if they share a form name or have upside-down sheets.
- That each page is released once, in its document, after one required page's number is misread, or its name if the form has several pages. "Known limits" has the two cases in which an unlabeled page may move.
- That after one missed side, rescans of just that side complete the packet, even if the first of them misses or repeats a side too, and that the analyst gets the kept images and the latest new ones.
- That a refused fit leaves its run free to be fitted, and which error comes first.
- That a packet of 4,000 sheets has room for its rescans after one side is missed.
- Who may do what, and that the replies to `PAGE`, `PIECE`, `RUN` and `FIT` are the same whatever another branch does.
- That each command calls the right function, that each `FETCH` gives the bytes that were scanned for its page, whichever run they came from, and that confirmed writes survive races, crashes and power failures. test/largest.py runs the largest page, packet and rescan, of one side and of both, the most covers, the longest counted document and the most forms under one cover through the built server.
