// What an analyst can ask. Everything here starts from a release, so no other packet can be
// reached.
import ./protocol { listing, Lookup }
import ./rejection { Rejection }
import ./state { PageKey, State }
import ./uploads { Header }

const releases_per_reply = 100

// Returns the reply.
pub fn look_up(state: State, lookup: Lookup) -> Text {
  match lookup {
    :releases(after) => {
      found = state.releases_after(after, releases_per_reply)
      listing(found.map(((number, packet)) => "{number} {packet.branch} {packet.name}"))
    }
    :manifest(number) => listing(manifest(state, number))
  }
}

fn manifest(state: State, number: Int) -> List<Text> {
  release = state.release(number)
  var lines = List<Text>()
  for document_at, document in release.documents {
    form = document.form_word()
    for page_at, page in document.pages {
      header = state.upload((release.packet, page.run, page.position)).header
      lines.push(
        "{document_at + 1} {page_at + 1} {form} {page.label.word()} {header.image_words()}"
      )
    }
  }

  lines
}

// Documents and their pages count from 1, as in the manifest.
pub fn find_page(state: State, number: Int, document: Size, page: Size) -> (PageKey, Header) {
  release = state.release(number)
  pages = release.documents.get(document - 1)?.pages else fail Rejection.missing
  found = pages.get(page - 1) else fail Rejection.missing
  key: PageKey = (release.packet, found.run, found.position)
  (key, state.upload(key).header)
}
