// Moves the pixels of some runs to the places ahead of them.
//
// A core may only write to its own part of the picture, but a cycle goes all over it. So pixels are
// moved in waves: first each core walks some runs and sorts their pixels into bins by where they're
// going, and then each empties the bins of its own rows.
part proofs/parcels

import parallel
import cpu/simd512
import ./canvases { Plane, band_height }
import ./geometry
import ./multiples { AnyCount }
import ./runs { Run, Walk, cover }
import ./shuffles { pixel_in }
import ./snapshots { Snapshot, strip }
import ./walkers { LaneCount, Place, Route, Walkers, group, lanes }

// A job has about this many pixels.
pub const pixels_per_job = 1 << 17

// A pixel on its way. The high half is its band and its offset there. The low half is first its
// position in the snapshot, and then a byte for each plane.
pub type Parcel = u64

const offset_bits = 20

// One job's parcels. Each bin is for 2^n bands.
pub type Bins = List<List<Parcel>>
pub type BinShift = Int where 0 <= it <= 10

// Takes each pixel of a snapshot to the place that's `shift` rounds on.
pub data Delivery {
  route: read Route,
  before: read Snapshot,
  bin_shift: BinShift,
  shift: ProofOnly<AnyCount>,
}

pub spec fn Delivery.can_walk(self, job: [Run]) -> Bool {
  @shift.count >= 0
    and @before.hides_nothing(@route.side * @route.side)
    and every run in job { run.looks_ahead(@route, @shift.count) }
}

pub spec fn Delivery.landing(self, from: Place) -> Place { @route.after(from, @shift.count) }

pub spec fn Delivery.byte(self, from: Place, channel: Int) -> u8 {
  @before.byte(from.y * @route.side + from.x, channel)
}

pub spec fn Delivery.is_background(self, from: Place) -> Bool {
  @before.background == @byte(from, 0)
}

// The plane has this pixel's byte where it's to land.
pub spec fn Delivery.is_placed(self, plane: Plane, channel: Int, from: Place) -> Bool {
  plane.at(@landing(from).x, @landing(from).y) == @byte(from, channel)
}

// Moves one wave of jobs. `bins` has a set for each, which is only scratch space.
pub fn Delivery.send(self, wave: [[Run]], edit bins: [Bins], edit planes: [Plane]) {
  proved require every job in wave { @can_walk(job) }
  proved require bins.size == wave.size, planes.size == @before.depth
  proved require every plane in planes { plane.side == @route.side }
  claim every plane in planes { plane.side == @route.side }

  // Every pixel of the wave arrives, unless it's background, and none that had arrived is lost.
  claim every channel, plane in planes {
    every from: Place {
      is_sent = not @is_background(from) and any job in wave { cover(job, @route, from) }
      if @route.has(from) and (is_sent or @is_placed((old planes)[channel], channel, from)) {
        @is_placed(plane, channel, from)
      }
    }
  }

  bins.parallel_each((job, edit own) => { @collect(wave[job], edit own) })

  for channel, edit plane in planes { @empty_bins(bins, channel, edit plane) }
}

spec fn address_of(place: Place, side: Int) -> Int {
  place.y / band_height * (1 << offset_bits) + place.y % band_height * side + place.x
}

// The parcel goes where this pixel is to land.
spec fn Delivery.is_for(self, parcel: Parcel, from: Place) -> Bool {
  opaque

  @route.has(from) and parcel >> 32 == address_of(@landing(from), @route.side)
}

spec fn Delivery.names_its_pixel(self, parcel: Parcel) -> Bool {
  opaque

  every from: Place {
    if @is_for(parcel, from) { u32.wrap(parcel) == from.y * @route.side + from.x }
  }
}

spec fn Delivery.holds_its_pixel(self, parcel: Parcel) -> Bool {
  opaque

  every from: Place {
    every channel in 0..@before.depth {
      if @is_for(parcel, from) { byte_of(parcel, channel) == @byte(from, channel) }
    }
  }
}

inline fn byte_of(parcel: Parcel, channel: Int) -> u8 {
  require 0 <= channel < 3

  u8.wrap(parcel >> (8 * channel))
}

spec fn Delivery.is_among(self, parcels: [Parcel], from: Place) -> Bool {
  any parcel in parcels { @is_for(parcel, from) }
}

spec fn Delivery.bin_of(self, from: Place) -> Int {
  opaque

  (@landing(from).y / band_height) >> @bin_shift
}

spec fn Delivery.is_in_bins(self, bins: [List<Parcel>], from: Place) -> Bool {
  0 <= @bin_of(from) < bins.size and @is_among(bins[@bin_of(from)], from)
}

spec fn Delivery.are_filled(self, bins: [List<Parcel>]) -> Bool {
  every bin in bins {
    every parcel in bin { @holds_its_pixel(parcel) }
  }
}

spec fn Delivery.has_collected(self, bins: [List<Parcel>], job: [Run]) -> Bool {
  @are_filled(bins) and every from: Place {
    if cover(job, @route, from) { @is_background(from) or @is_in_bins(bins, from) }
  }
}

// How many parcels are gathered before their pixels are read, and how far ahead those are fetched.
const parcels_per_read = 2048
const fetch_distance = 24

simd fn Delivery.collect(self, job: [Run], edit bins: [List<Parcel>]) {
  proved require @can_walk(job)
  claim @has_collected(bins, job)

  simd512.enable()
  share = min(pixels_per_job, @route.side * @route.side) / bins.size
  for edit bin in bins {
    bin.clear()

    // Runs seldom spread evenly, and a bin that had to grow would double.
    if @before.background is none { bin.reserve_exact(share + share / 2) }
  }

  var parcels = [u64(0); parcels_per_read + lanes + fetch_distance], size = 0
  var walk = Walk(@route, job, @shift)
  while walk.busy > 0 {
    invariant walk.route == @route and walk.shift == @shift and walk.is_going()
    invariant every from: Place {
      if cover(job, @route, from) {
        walk.awaits(from)
          or @is_background(from)
          or @is_among(parcels[..size], from)
          or @is_in_bins(bins, from)
      }
    }

    size = @add_parcels(walk, edit parcels, size)
    if size >= parcels_per_read {
      @post(parcels[..size + fetch_distance], edit bins)
      size = 0
    }

    walk.advance()
  }

  @post(parcels[..size + fetch_distance], edit bins)
}

// Adds a parcel for each busy lane after the first `size`, and returns how many there are then.
inline fn Delivery.add_parcels(self, walk: Walk, edit parcels: [Parcel], size: Size) -> Size {
  proved require walk.route == @route, walk.shift == @shift, @can_walk([]), size <= parcels.size
  proved require every parcel in parcels[..size] { @names_its_pixel(parcel) }
  claim size <= result <= parcels.size
    and every parcel in parcels[..result] { @names_its_pixel(parcel) }
  claim every from: Place {
    if walk.is_at(from) or @is_among((old parcels)[..size], from) {
      @is_background(from) or @is_among(parcels[..result], from)
    }
  }

  count = walk.busy
  edit added = parcels[size..][..lanes]
  address(walk.behind, walk.ahead, count, u32(@route.side), edit added)
  prove every lane in 0..count {
    @is_for(added[lane], walk.behind.place(lane)) and @names_its_pixel(added[lane])
  } by {
    parcel_is_addressed(self, added[lane], walk.behind.place(lane))
  }

  size + if @before.background is none { count } else { @keep_painted(edit added[..count]) }
}

spec fn is_addressed(parcel: Parcel, from: Place, to: Place, side: Int) -> Bool {
  parcel >> 32 == address_of(to, side) and u32.wrap(parcel) == from.y * side + from.x
}

inline fn address(from: Walkers, to: Walkers, count: LaneCount, side: u32, edit parcels: [Parcel]) {
  proved require side <= geometry.max_side,
    every lane in 0..count { to.xs[lane] < side and to.ys[lane] < side }
  claim every lane in 0..count {
    is_addressed(parcels[lane], from.place(lane), to.place(lane), side)
  }

  for number in 0..count.ceil_div(group) {
    invariant every lane in 0..min(number * group, count) {
      is_addressed(parcels[lane], from.place(lane), to.place(lane), side)
    }

    first = number * group
    var sources = [u32(0); group], targets = [u32(0); group]
    for k in 0..group {
      sources[k] = u32(from.ys[first + k]) * side + u32(from.xs[first + k])
      targets[k] = packed_address(u32(to.xs[first + k]), u32(to.ys[first + k]), side)
    }

    for k in 0..group {
      invariant every lane in 0..min(first + k, count) {
        is_addressed(parcels[lane], from.place(lane), to.place(lane), side)
      }

      parcels[first + k] = joined(u64(targets[k]), sources[k])
    }
  }
}

inline fn packed_address(x: u32, y: u32, side: u32) -> u32 {
  claim if x < side and y < side and side <= geometry.max_side {
    result == address_of(Place { x: u16(x), y: u16(y) }, side)
  }

  ((y / band_height) << offset_bits) | (y % band_height * side + x)
}

inline fn joined(high: u64, low: u32) -> Parcel {
  claim result >> 32 == high and u32.wrap(result) == low

  (high << 32) | u64(low)
}

// Moves the parcels that aren't background to the front, and returns how many there are.
fn Delivery.keep_painted(self, edit parcels: [Parcel]) -> Size {
  proved require @before.background is not none, @can_walk([])
  proved require every parcel in parcels { @names_its_pixel(parcel) }
  claim result <= parcels.size and every parcel in parcels { @names_its_pixel(parcel) }
  claim every from: Place {
    if @is_among(old parcels, from) { @is_background(from) or @is_among(parcels[..result], from) }
  }

  spec given = parcels
  is_painted = @before.is_painted[..]
  var kept = 0
  for index in 0..parcels.size {
    parcel = parcels[index]
    parcels[kept] = parcel
    kept += Int(is_painted[u32.wrap(parcel) / strip])
  }

  prove every parcel in given {
    every from: Place {
      if @is_for(parcel, from) { @is_background(from) or parcels[..kept].has(parcel) }
    }
  } by {
    unpainted_is_background(self, parcel, from)
  }

  kept
}

// Reads each parcel's pixel, and puts it in its bin. The last few are only there to be fetched.
fn Delivery.post(self, parcels: [Parcel], edit bins: [List<Parcel>]) {
  spec posted = parcels[..max(parcels.size - fetch_distance, 0)]
  proved require @are_filled(bins), every parcel in posted { @names_its_pixel(parcel) }
  claim @are_filled(bins)
  claim every from: Place {
    if @is_among(posted, from) or @is_in_bins(old bins, from) { @is_in_bins(bins, from) }
  }

  spec start = bins
  (bytes, depth, bin_shift) = (@before.bytes[..], @before.depth, @bin_shift)
  for index in 0..parcels.size - fetch_distance {
    invariant every from: Place {
      if @is_among(parcels[..index], from) or @is_in_bins(start, from) { @is_in_bins(bins, from) }
    }

    bytes.prefetch(depth * Int(u32.wrap(parcels[index + fetch_distance])))
    target = parcels[index] >> 32
    filled = joined(target, bytes.load_le32(depth * Int(u32.wrap(parcels[index]))))
    proof parcel_is_filled(self, parcels[index], filled)
    bins[Int(target >> (offset_bits + bin_shift))].push(filled)
  }
}

// `bands` begins with band number `first`, and has this pixel's byte where it's to land.
spec fn Delivery.has_landed(
  self,
  bands: [List<u8>],
  first: Int,
  channel: Int,
  from: Place,
) -> Bool {
  to = @landing(from)
  number = to.y / band_height - first
  0 <= number < bands.size
    and pixel_in(bands[number], @route.side, to.x, to.y % band_height) == @byte(from, channel)
}

inline fn Delivery.empty_bins(self, all_bins: [Bins], channel: Int, edit plane: Plane) {
  proved require plane.side == @route.side,
    0 <= channel < @before.depth,
    every bins in all_bins { @are_filled(bins) }
  claim plane.side == @route.side
  claim every from: Place {
    is_sent = any bins in all_bins { @is_in_bins(bins, from) }
    if @route.has(from) and (is_sent or @is_placed(old plane, channel, from)) {
      @is_placed(plane, channel, from)
    }
  }

  bands_per_bin = 1 << @bin_shift
  edit bands = plane.bands[..]
  spec start = bands
  parallel.each_index(bands.size.ceil_div(bands_per_bin), bin => {
    invariant every from: Place {
      is_sent = @bin_of(from) < bin and any bins in all_bins { @is_in_bins(bins, from) }
      if @route.has(from) and (is_sent or @has_landed(start, 0, channel, from)) {
        @has_landed(bands, 0, channel, from)
      }
    }

    @empty_bin(
      all_bins,
      bin,
      bin * bands_per_bin,
      channel,
      edit bands.chunk_up_to(bin, bands_per_bin),
    )
  })

  proof every_pixel_has_a_bin(self)
}

inline fn Delivery.empty_bin(
  self,
  all_bins: [Bins],
  bin: Int,
  first: Size,
  channel: Int,
  edit bands: [List<u8>],
) {
  proved require 0 <= channel < @before.depth, every bins in all_bins { @are_filled(bins) }
  claim every from: Place {
    is_sent = @bin_of(from) == bin and any bins in all_bins { @is_in_bins(bins, from) }
    if @route.has(from) and (is_sent or @has_landed(old bands, first, channel, from)) {
      @has_landed(bands, first, channel, from)
    }
  }

  for own in all_bins { @deliver(own[bin], first, channel, edit bands) }
}

// Writes one byte of each parcel. `bands` has a plane's bands from number `first` on.
fn Delivery.deliver(self, parcels: [Parcel], first: Size, channel: Int, edit bands: [List<u8>]) {
  require 0 <= channel < 3

  proved require channel < @before.depth, every parcel in parcels { @holds_its_pixel(parcel) }
  claim every from: Place {
    if @route.has(from)
        and (@is_among(parcels, from) or @has_landed(old bands, first, channel, from)) {
      @has_landed(bands, first, channel, from)
    }
  }

  spec start = bands
  for done, parcel in parcels {
    invariant every from: Place {
      if @route.has(from)
          and (@is_among(parcels[..done], from) or @has_landed(start, first, channel, from)) {
        @has_landed(bands, first, channel, from)
      }
    }

    (number, offset) = (Int(parcel >> (32 + offset_bits)), Int(parcel >> 32) % (1 << offset_bits))
    proof address_is_unpacked(self, parcel)
    bands[number - first][offset] = byte_of(parcel, channel)
  }
}
