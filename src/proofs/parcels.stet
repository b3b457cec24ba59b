// Why a parcel's bits say which pixel it is, and where it goes.
part of parcels

proof fn address_is_unique(one: Place, other: Place, side: Int) {
  require one.x < side <= geometry.max_side,
    other.x < side,
    address_of(one, side) == address_of(other, side)

  claim one == other
}

// No other pixel lands in the same place, so the parcel is for this one alone.
proof fn parcel_is_addressed(delivery: Delivery, parcel: Parcel, from: Place) {
  (route, shift) = (delivery.route, delivery.shift)

  require route.has(from), is_addressed(parcel, from, delivery.landing(from), route.side)

  claim delivery.is_for(parcel, from), delivery.names_its_pixel(parcel)

  prove every other: Place {
    if delivery.is_for(parcel, other) { other == from }
  } by {
    address_is_unique(delivery.landing(from), delivery.landing(other), route.side)
    walkers.after_is_defined(route, from, shift.count)
    if other != from {
      geometry.rounds_never_collide(
        route.recipe,
        route.side,
        from.spot(),
        other.spot(),
        shift.count,
      )
    }
  }
}

proof fn unpainted_is_background(delivery: Delivery, parcel: Parcel, from: Place) {
  require delivery.before.background is not none, delivery.can_walk([])
  require delivery.is_for(parcel, from), delivery.names_its_pixel(parcel)

  claim delivery.before.is_painted.get(u32.wrap(parcel) / strip) != false
    or delivery.is_background(from)
}

proof fn address_is_unpacked(delivery: Delivery, parcel: Parcel) {
  side = delivery.route.side
  claim every from: Place {
    to = delivery.landing(from)
    if delivery.route.has(from) {
      delivery.is_for(parcel, from)
        == (parcel >> (32 + offset_bits) == to.y / band_height
          and (parcel >> 32) % (1 << offset_bits) == to.y % band_height * side + to.x)
    }
  }
}

proof fn parcel_is_filled(delivery: Delivery, named: Parcel, filled: Parcel) {
  before = delivery.before
  at = before.depth * Int(u32.wrap(named))

  require delivery.names_its_pixel(named), at + 4 <= before.bytes.size
  require filled >> 32 == named >> 32, u32.wrap(filled) == before.bytes.load_le32(at)

  claim delivery.holds_its_pixel(filled)
  claim every from: Place {
    if delivery.is_for(named, from) {
      delivery.is_for(filled, from)
        and delivery.bin_of(from) == (named >> 32) >> (offset_bits + delivery.bin_shift)
    }
  }

  prove every channel in 0..3 { byte_of(filled, channel) == before.bytes[at + channel] }
}

proof fn every_pixel_has_a_bin(delivery: Delivery) {
  bins = canvases.band_count(delivery.route.side).ceil_div(1 << delivery.bin_shift)
  claim every from: Place {
    if delivery.route.has(from) { delivery.bin_of(from) < bins }
  }
}
