// Reads the file that has the drawing.
import cores
import io
import ./canvases
import ./pictures { Picture, Raster }

// A large binary PPM is decoded as it's read, a band at a time on all cores. Anything else is read
// whole, and so is a file that turns out to be damaged, so that there's one place that says how.
pub type Contents = decoded(Picture) | bytes(List<u8>)

// Reads standard input if there's no path. Also returns which file was read, if any, since standard
// input may be redirected from one.
pub fn read(path: Path?) -> (Contents, io.Stat?) {
  if path is some(name) {
    if read_in_bands(name) is some((picture, stat)) { return (:decoded(picture), stat) }
    return (:bytes(io.reader(name).read_all()), io.stat(name))
  }

  file = io.open_stdin() else return (:bytes(io.read_stdin()), none)
  stat = file.stat()
  if decode_in_bands(file, stat) is some(picture) { return (:decoded(picture), stat) }
  (:bytes(file.read_all()), file.stat())
}

// A smaller file is read before another core could start.
const least_banded_size = 1 << 17

fn is_large_file(stat: io.Stat) -> Bool { stat.kind is :file and stat.size >= least_banded_size }

// Any failure is left for the whole read to meet and report.
fn read_in_bands(path: Path) -> (Picture, io.Stat)? {
  {
    // A named pipe mustn't be opened twice.
    if not is_large_file(try io.stat(path)) { return none }
    file = io.open(path)
    stat = file.stat()
    (try decode_in_bands(file, stat), stat)
  } catch _ {
    none
  }
}

const head_size = 4096

// The bands are shared out in this many parts, each of which reuses one buffer.
const most_parts = 16

fn decode_in_bands(file: io.File, stat: io.Stat) -> Picture? {
  if not is_large_file(stat) { return none }
  raster = try Raster.find(try file.read_exact(0, head_size), stat.size)
  bands = List.filled_by(canvases.band_count(raster.side), band => band)
  parts = cores.map(bands.chunks(bands.size.ceil_div(most_parts)).list(), part => {
    var buffer = List.filled(raster.extent(0).1, u8(0))
    part.map(band => {
      (offset, size) = raster.extent(band)
      if file.read_at(offset, edit buffer[..size]) < size { fail pictures.Problem.cut_short }
      raster.decode_band(buffer[..size])
    })
  }) catch pictures.Problem(_) {
    return none
  }

  var decoded = List<canvases.Band>()
  for part in take parts { decoded.append(part) }
  if file.stat() == stat { raster.picture(decoded) } else { none }
}
