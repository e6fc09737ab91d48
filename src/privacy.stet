// Proves that what a crew is told about a flight, a tile or a mosaic, even in a refusal, doesn't
// depend on any other crew's. Nothing calls this code.
import error
import server/attachments
import server/private_rows { Private }
import ./access { Crew }
import ./flights { FlightView }
import ./mosaics { MosaicView }
import ./state { Draft, Flight, Mosaic, State, Tile }
import ./tiles { TileView }

// Each route that shows one flight, tile or mosaic. The lists aren't here, since a proof can't
// follow pages.
pub type Get = flight | tile | original | reprojected | mosaic | cell(Int)

type Reply =
  | flight(FlightView)
  | tile(TileView)
  | mosaic(MosaicView)
  | file(attachments.File?)
  | refused(error.Error)

fn reply_to(state: State, crew: Crew, get: Get, id: Str, name: Str) -> Reply {
  {
    match get {
      :flight => Reply.flight(flights.find(state, crew, id))
      :tile => Reply.tile(tiles.find(state, crew, id, name))
      :original => Reply.file(crew.tile(state, id, name).original)
      :reprojected => Reply.file(crew.result_of(state, id, name))
      :mosaic => Reply.mosaic(mosaics.find(state, crew, id))
      :cell(number) => Reply.file(crew.cell_of(state, id, number))
    }
  } catch refusal {
    Reply.refused(refusal)
  }
}

// Puts a row under some crew, or removes it if it's none.
pub type Edit =
  | flight(id: Text, row: Private<Flight>?)
  | tile(id: Text, name: Text, row: Private<Tile>?)
  | result(id: Text, name: Text, row: Private<attachments.File>?)
  | mosaic(id: Text, row: Private<Mosaic>?)
  | draft(id: Text, row: Private<Draft>?)
  | cell(id: Text, number: Int, row: Private<attachments.File>?)

fn apply(edit state: State, crew: Str, change: Edit) {
  match change {
    :flight(id, some(row)) => state.flights.put((crew, id), row)
    :flight(id, none) => state.flights.remove((crew, id))
    :tile(id, name, some(row)) => state.tiles.put((crew, id, name), row)
    :tile(id, name, none) => state.tiles.remove((crew, id, name))
    :result(id, name, some(row)) => state.results.put((crew, id, name), row)
    :result(id, name, none) => state.results.remove((crew, id, name))
    :mosaic(id, some(row)) => state.mosaics.put((crew, id), row)
    :mosaic(id, none) => state.mosaics.remove((crew, id))
    :draft(id, some(row)) => state.drafts.put((crew, id), row)
    :draft(id, none) => state.drafts.remove((crew, id))
    :cell(id, number, some(row)) => state.cells.put((crew, id, number), row)
    :cell(id, number, none) => state.cells.remove((crew, id, number))
  }
}

pub fn ignores_other_crews(
  edit state: State,
  crew: Crew,
  get: Get,
  id: Str,
  name: Str,
  other_crew: Str,
  change: Edit,
) -> ProofOnly<Bool> fails nothing {
  claim result

  if other_crew == crew.id() { return proof_only(true) }
  before = reply_to(state, crew, get, id, name)
  apply(edit state, other_crew, change)
  after = reply_to(state, crew, get, id, name)
  proof_only(identical(before, after))
}
