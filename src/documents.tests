import ./samples { checklist_of, stack_of }

fn released(required: Str, stack: Str) -> Text {
  assemble(checklist_of(required), stack_of(stack).sheets)
    .map(document => document.pages.map(page => page.label.word()).join(" "))
    .join(" | ")
}

test "documents are split at separators, with the required ones first and no blank pages" {
  expect released("a:3 b:1", "unlabeled separator b:1/blank separator/blank a:1/a:2 a:3/blank")
    == "a:1 a:2 a:3 | b:1 | unlabeled"
  expect released("a:1", "separator c:2 c:1 separator blank separator a:1 separator")
    == "a:1 | c:2 c:1"
}

test "a required document is put in order, and unlabeled pages stay with their neighbors" {
  expect released("a:4", "a:4/a:3 unlabeled a:1/a:2") == "a:1 a:2 a:3 a:4 unlabeled"
  expect released("a:2", "unlabeled a:2 a:1/unlabeled") == "unlabeled a:1 unlabeled a:2"
  expect released("a:2", "unlabeled/a:2 a:1") == "a:1 unlabeled a:2"
  expect released("a:2 b:1", "a:2 separator b:1 separator a:1") == "a:1 a:2 | b:1"
}

test "a page that's missing, repeated or in another document stops the release" {
  stack =
    each("", "a:1", "a:1 a:1", "a:1 a:2 a:2", "a:1 a:2 separator a:1", "a:1 a:2 separator c:1 a:1")
  expect released("a:2", stack) fails :incomplete
}
