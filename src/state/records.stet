// The rows of the tables, their keys, and the jobs that are saved with them.
part of state

pub type Name = Text where 1 <= it.char_count() <= 100

// What a crew is shown of the work on a tile or a mosaic. It's worked out, and not stored.
pub type Status = waiting | done

// A common grid. `crew` created it, and any crew that is given its id may fly for it.
pub data Project { crew: Text, name: Name, transform: Transform, threshold: Threshold }

pub data ProjectIndexes { crew: store.Index<Text> }

pub ProjectIndexes is store.Indexes<Text, Project> {
  fn add_keys(edit self, _id: Text, project: Project) { @crew.add(project.crew) }
}

pub data Flight { name: Name, project: Text, drone: Text, started_at: Moment }

const name_characters =
  ascii_set_where(c => c is 'a'..='z' | 'A'..='Z' | '0'..='9' | '.' | '-' | '_')

pub type TileName = Text where 1 <= it.size <= 100 and it.bytes.all(c => name_characters.has(c))

// What a drone says about a tile's bytes.
pub data Layout { width: Side, height: Side, transform: Transform, nodata: F32? }

pub fn Layout.byte_count(self) -> Size { @width * @height * bytes_per_pixel }

// `window` is the part of the project's grid that the tile's result covers. `position` is how many
// tiles its flight had accepted before it, or 0 for a tile from before there were mosaics.
pub data Tile {
  layout: Layout,
  window: Window,
  original: attachments.File,
  uploaded_at: Moment,
  position: Size = 0,
}

// A crew's id, a flight's id and a tile's name.
pub type TileKey = (Text, Text, Text)

pub fn result_bytes(window: Window) -> Size { window.width * window.height * bytes_per_pixel }

// The job of reprojecting one tile. It's the tile's key, as the queue saves it.
pub data TileJob { crew: Text, flight: Text, name: Text }
pub TileJob is Json { is_saved = true }

pub fn TileJob.new(key: TileKey) -> TileJob {
  claim (result.crew, result.flight, result.name) == key

  (crew, flight, name) = key
  TileJob { crew, flight, name }
}

// `area` is the part of the project's grid that it covers, and `transform` is moved to that corner.
pub data Mosaic { name: Name, project: Text, tiles: Int, area: Rect, transform: Transform }

// A crew's id and a mosaic's.
pub type MosaicKey = (Text, Text)

// Those that are left of the first `tiles` that a flight accepted. No later tile joins them.
pub data Pick { flight: Text, tiles: Size }

pub fn Pick.has(self, tile: Tile) -> Bool { tile.position < @tiles }

// The tiles in `picks` whose names start with `prefix`.
pub data Selection { picks: List<Pick>, prefix: Text }

// Returns the rows of a pick's flight that have the prefix. `Pick.has` says which of those it
// takes. This is a range, since testing each row's key made picking a quarter slower.
pub fn Selection.candidates(
  self,
  state: State,
  crew: Str,
  pick: Pick,
) -> store.Iter<TileKey, Private<Tile>> {
  state.tiles.all().with_prefix((crew, pick.flight, @prefix))
}

// What it takes to finish a mosaic, which has one of these for as long as it's waiting. `left` is
// the parts of its next cell that aren't stitched yet, and is empty if that cell hasn't been begun.
// A turn at it takes at most `memory_bytes`.
pub data Draft {
  selection: Selection,
  area: Rect,
  memory_bytes: Size,
  cells_done: Size = 0,
  left: List<Rect> = [],
}

pub fn Draft.next_cell(self) -> Rect { cells.at(@area, @cells_done) }

pub fn Draft.cells_left(self) -> Size { cells.count(@area) - @cells_done }

// A crew's id, a mosaic's id and a cell's number.
pub type CellKey = (Text, Text, Int)

// The job of making one mosaic.
pub data MosaicJob { crew: Text, id: Text }
pub MosaicJob is Json { is_saved = true }
