import ./pages { Position }
import ./rescans
import ./samples { checklist_of, stack_of }

fn released(required: Str, stack: Str) -> Text {
  assemble(checklist_of(required), stack_of(stack).sheets)
    .map(document => samples.write_run(document.pages))
    .join(" | ")
}

test "documents are split at separators, with the required ones first and no blank pages" {
  expect released("a:3 b:1", "u separator b:1/blank separator/blank a:1/a:2 a:3/blank")
    == "a:1 a:2 a:3 | b:1 | u"
  expect released("a:1", "separator c:2 c:1 separator blank separator a:1 separator")
    == "a:1 | c:2 c:1"
}

test "a cover splits documents as a separator does, and isn't released" {
  expect released("a:1", "[x:1] u [y:1] a:1 [z:1] blank") == "a:1 | u"
}

fn form_words(required: Str, stack: Str) -> Text {
  assemble(checklist_of(required), stack_of(stack).sheets).map(each => each.form_word()).join(" ")
}

test "a cover names only its own document, and only if that has no printed page" {
  expect form_words("a:1", "u [x:1] u separator u [y:1] a:1") == "a * *x *"
  expect form_words("a:1", "[x:2] u s:1 [y:1] blank [z:1] u separator a:1") == "a s *z"
  expect form_words("a:1 b:1", "[a:1] u [c:1] b:1 [b:1] a:1") == "a b *a"
}

test "a required document is put in order, and unlabeled pages stay with their neighbors" {
  expect released("a:4", "a:4/a:3 u a:1/a:2") == "a:1 a:2 a:3 a:4 u"
  expect released("a:2", "u a:2 a:1/u") == "u a:1 u a:2"
  expect released("a:2", "u/a:2 a:1") == "a:1 u a:2"
  expect released("a:2 b:1", "a:2 separator b:1 separator a:1") == "a:1 a:2 | b:1"
}

test "an unlabeled page after a stray separator keeps its place in its form" {
  expect released("a:4", "a:1/a:2 separator u a:3/a:4") == "a:1 a:2 u a:3 a:4"
}

test "a page that's missing, repeated or in another document stops the release" {
  stack =
    each("", "a:1", "a:1 a:1", "a:1 a:2 a:2", "a:1 a:2 separator a:1", "a:1 a:2 separator c:1 a:1")
  expect released("a:2", stack) fails :incomplete
}

type Paper = next_page | next_two_pages | upside_down | unlabeled | annotated | blank | separator
data Filed { paper: Paper, is_in_first_form: Bool, order: u8 }

// The sheet, when it follows that many printed pages of its form.
fn Paper.word(self, form: Str, printed: Int) -> Text {
  (next, after_next) = ("{form}:{printed + 1}", "{form}:{printed + 2}")
  match self {
    :next_page => next
    :next_two_pages => "{next}/{after_next}"
    :upside_down => "{after_next}/{next}"
    :annotated => "{next}/u"
    :unlabeled | :blank | :separator => @name
  }
}

// Each form gets its sheets in any order, and separators may land anywhere.
test "a whole packet needs no rescan, and each page with content is released exactly once" (
  filed: List<Filed>,
) {
  var required = List<Requirement>(), scanned = List<Sides>()
  for form in [Name("a"), Name("b")] {
    var printed = 0, shuffled = List<(u8, Text)>()
    for sheet in filed.first_items(60).filter(sheet => sheet.is_in_first_form == (form == "a")) {
      word = sheet.paper.word(form, printed)
      printed += word.count(":")
      shuffled.push((sheet.order, word))
    }

    if printed > 0 {
      required.push(Requirement { form, page_count: PageNumber(printed) })
    }

    for (_, word) in shuffled.sorted() + [(0, "separator")] {
      scanned.push(at_position(samples.sheets_of(word)[0], Position(scanned.size + 1)))
    }
  }

  var stack = stacks.Stack.new()
  _ = stack.fit(:end, scanned)
  expect rescans.needed(required, stack.sheets) == []

  pages = assemble(required, stack.sheets).flat_map(document => document.pages)
  content =
    scanned.flat_map(sides => sides.pages()).filter(page => page.label is not :blank | :separator)
  expect pages.sorted_by(page => (page.position, page.run == "b")) == content
}

test "sheets that were scanned in order are released in that order, wherever separators land" (
  papers: List<Paper>,
) {
  var scanned = List<Sides>(), printed = 0
  for paper in papers.first_items(60) + [Paper.next_page] {
    word = paper.word("a", printed)
    printed += word.count(":")
    scanned.push(at_position(samples.sheets_of(word)[0], Position(scanned.size + 1)))
  }

  var stack = stacks.Stack.new()
  _ = stack.fit(:end, scanned)
  for document in assemble(checklist_of("a:{printed}"), stack.sheets) {
    expect document.pages.map(page => page.position).is_sorted()
  }
}

// Only forms `a` and `b` are required.
type Form = a | b | s | t
type Face = printed | printed_again | after_a_gap | unlabeled | blank
data Bundle { form: Form, sheets: List<(Face, Face)> }

// Separators divide the bundles. The other forms may share a name, and repeat or skip any page.
test "each bundle is released as a document of its own, or else as part of its required form" (
  bundles: List<Bundle>,
) {
  var scanned = List<Sides>(), others = List<Document>()
  var forms: List<Document> = [Document { form: "b", pages: [] }, Document { form: "a", pages: [] }]
  for bundle in bundles.first_items(12) {
    form = Name(bundle.form.name)
    required_at = forms.find_where(document => document.form == form)
    var number = if required_at is some(at) { printed_count(forms[at].pages) } else { 0 }
    var pages = List<Page>()
    for (front, back) in bundle.sheets.first_items(4) {
      for (run, face) in [(Name("f"), front), (Name("b"), back)] {
        number += match face {
          :unlabeled | :blank => 0
          :printed_again if required_at is none and number > 0 => 0
          :after_a_gap if required_at is none => 2
          else => 1
        }

        label: Label = match face {
          :unlabeled => :unlabeled
          :blank => :blank
          else => :printed(form, PageNumber(number))
        }

        pages.push(Page { run, position: Position(scanned.size + 1), label })
      }

      scanned.push(:both(pages[pages.size - 2], pages[pages.size - 1]))
    }

    scanned.push(samples.sheets_of("separator")[0])
    pages.retain(page => page.label is not :blank)
    if printed_count(pages) == 0 {
      if not pages.is_empty() { others.push(Document { form: none, pages }) }
    } else if required_at is some(at) {
      forms[at].pages.append(pages)
    } else {
      others.push(Document { form, pages })
    }
  }

  forms.retain(document => not document.pages.is_empty())
  required = forms.filter_map(document => Requirement {
    form: try document.form,
    page_count: PageNumber(printed_count(document.pages)),
  })

  var stack = stacks.Stack.new()
  _ = stack.fit(:end, scanned)
  expect assemble(required, stack.sheets) == forms + others
}

fn printed_count(pages: [Page]) -> Int { pages.count(page => page.label is :printed(_, _)) }

fn at_position(sides: Sides, position: Position) -> Sides {
  match sides {
    :both(front, back) => :both(Page { ..front, position }, Page { ..back, position })
    else => :single(Page { ..sides.pages()[0], position })
  }
}
