// What a branch can do to a packet. Each command edits a draft of the State, which is discarded if
// the command is rejected.
import ./forms { Requirement }
import ./pages { Sides }
import ./pairing
import ./protocol { Command, Scan }
import ./stacks { Place }
import ./state { PacketKey, PageKey, State }
import ./uploads { PieceHeader }

// Returns the reply.
pub fn run(edit state: State, key: PacketKey, command: Command) -> Text {
  claim state.differs_only_in(old state, key)
  claim if (old state).is_released(key) { identical(state, old state) }

  match command {
    :open(required) => {
      state.open_packet(key, required)
      "OK"
    }
    :page(run, position, header) => {
      page: PageKey = (key, run, position)
      state.announce_page(page, header)
      "OK {state.upload(page).received}"
    }
    :fit(place, scan) => {
      required = state.unreleased_packet(key).required
      scanned = sheets_from(edit state, key, required, place, scan)
      numbers = state.fit(key, place, scanned)
      (["OK"] + numbers.map(number => "{number}")).join(" ")
    }
    :release => {
      state.release_packet(key)
      "OK"
    }
  }
}

fn sheets_from(
  edit state: State,
  key: PacketKey,
  required: [Requirement],
  place: Place,
  scan: Scan,
) -> List<Sides> {
  match scan {
    :nothing => []
    :duplex(run) => pairing.pair_duplex(state.finish_run(key, run.name, run.page_count))
    :flipped(fronts, backs) => {
      front_pages = state.finish_run(key, fronts.name, fronts.page_count)
      back_pages = state.finish_run(key, backs.name, backs.page_count)
      pairing.pair_flipped(required, front_pages, back_pages)
    }
    :one_side(side, run) => {
      new_pages = state.finish_run(key, run.name, run.page_count)
      pairing.pair_new_side(required, state.packet(key).stack.named_by(place), side, new_pages)
    }
  }
}

pub fn add_piece(edit state: State, page: PageKey, piece: PieceHeader, bytes: [u8]) -> Text {
  claim state.differs_only_in(old state, page.0)
  claim if (old state).is_released(page.0) { identical(state, old state) }

  match state.add_piece(page, piece, bytes) {
    :kept => "OK {state.upload(page).received}"
    :restarted => "ERR restart"  // This isn't a Rejection, because the restart has to be saved.
  }
}
