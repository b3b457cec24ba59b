// Reads the file that has the drawing.
import cores
import io
import ./canvases { Band }
import ./pictures { Picture, Raster }

// A large binary PPM is decoded as it's read, a band at a time on all cores. Anything else is read
// whole, and so is a file that turns out to be damaged, so that there's one place that says how.
pub type Contents = decoded(Picture) | bytes(List<u8>)

// Reads standard input if there's no path. Also returns which file was read, if any, since standard
// input may be redirected from one.
pub fn read(path: Path?) -> (Contents, io.Stat?) {
  claim if succeeds {
    match result.0 {
      :decoded(picture) => any decode_in_bands(_, _) returned found { found == picture }
      :bytes(bytes) => (any io.File.read_all(_, _) returned all { all == bytes })
        or any io.read_stdin(_) returned all { all == bytes }
    }
  }

  opened = if path is some(name) { io.open(name) } else { io.open_stdin() }
  file = opened else return (:bytes(io.read_stdin()), none)
  stat = file.stat()
  if decode_in_bands(file, stat) is some(picture) { return (:decoded(picture), stat) }

  // Unlike a Reader, this starts again if the file changes meanwhile.
  (:bytes(file.read_all()), stat)
}

// A smaller file is read before another core could start.
const least_banded_size = 1 << 17

const head_size = 4096

// The bands are shared out in this many parts, each of which reuses one buffer.
const most_parts = 16

fn decode_in_bands(file: io.File, stat: io.Stat) -> Picture? {
  claim never uses files except [files.read]

  // If nothing changes the file meanwhile, the picture has its pixels.
  claim every contents: List<u8> {
    if succeeds
        and result is some(picture)
        and io.holds(file.name, contents)
        and contents.size == stat.size {
      pictures.ends_with_levels(contents, picture.canvas)
    }
  }

  if stat.kind is not :file or stat.size < least_banded_size { return none }
  raster = try Raster.find(try file.read_exact(0, head_size), stat.size)
  count = canvases.band_count(raster.side)
  per_part = count.ceil_div(most_parts)
  firsts = List.filled_by(count.ceil_div(per_part), part => part * per_part)
  parts = cores.map(
    firsts,
    first => read_bands(file, raster, first, min(per_part, count - first)),
  ) catch pictures.Problem(_) {
    return none
  }

  prove every done, part in parts { part.size == min(per_part, count - firsts[done]) }
  prove every contents: List<u8> {
    if io.holds(file.name, contents) {
      every done, part in parts {
        every i, band in part { raster.has_band(contents, firsts[done] + i, band) }
      }
    }
  }

  prove every done in 0..parts.size - 1 { firsts[done] + per_part <= count }

  prove parts.size == firsts.size
  decoded = joined(parts, proof_only(per_part))
  if file.stat() == stat { raster.picture(decoded) } else { none }
}

fn read_bands(file: io.File, raster: Raster, first: Size, count: Size) -> List<Band> {
  require first + count <= canvases.band_count(raster.side)

  claim if succeeds { result.size == count }
  claim every contents: List<u8> {
    if succeeds and io.holds(file.name, contents) {
      every i, band in result { raster.has_band(contents, first + i, band) }
    }
  }

  var buffer = List.filled(raster.extent(0).1, u8(0)), bands = List<Band>()
  for number in first..first + count {
    invariant bands.size == number - first

    (offset, size) = raster.extent(number)
    if file.read_at(offset, edit buffer[..size]) < size { fail pictures.Problem.cut_short }
    bands.push(raster.decode_band(buffer[..size]))
  }

  bands
}

fn joined(take parts: List<List<Band>>, per_part: ProofOnly<Int>) -> List<Band> {
  claim if are_full(old parts, per_part) { are_from(result, old parts, per_part) }

  spec given = parts
  var bands = List<Band>()
  for next, own in take parts {
    invariant if are_full(given, per_part) {
      (next == given.size or bands.size == next * per_part) and are_from(bands, given, per_part)
    }

    bands.append(own)
  }

  bands
}

// Every part but the last has `per_part` bands.
spec fn are_full(parts: [List<Band>], per_part: Int) -> Bool {
  every done in 0..parts.size - 1 { parts[done].size == per_part }
}

spec fn are_from(bands: [Band], parts: [List<Band>], per_part: Int) -> Bool {
  every number, band in bands {
    any done, part in parts { part.get(number - done * per_part) == band }
  }
}
