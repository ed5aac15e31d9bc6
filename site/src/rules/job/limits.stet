// The shop's limits as the claims state them, with no help from the code that looks for snags.
part of job

pub spec fn Job.can_be_made(self) -> Bool {
  (every part: Part { not @is_too_short_anywhere(part) })
    and not @is_too_deep_anywhere()
    and @blank_length() <= 48
    and @widest_blank() <= 48
    and @metal_run() >= 2
}

pub spec fn Job.is_too_short(self, part: Part) -> Bool {
  opaque
  any flange in @piece.flanges() {
    flange.part == part and flange.outside(@stock) < @stock.least_flange
  }
}

pub spec fn Job.is_strap_too_short(self, part: Part) -> Bool {
  opaque
  @has_straps() and any flange in strap_for(@piece, @stock) {
    flange.part == part and flange.outside(@stock) < @stock.least_flange
  }
}

pub spec fn Job.is_plate_too_small(self, part: Part) -> Bool {
  opaque
  plate = @plate() else return false
  (plate.width.part == part and plate.width.outside(@stock) < 2)
    or (plate.height.part == part and plate.height.outside(@stock) < 2)
}

pub spec fn Job.is_too_short_anywhere(self, part: Part) -> Bool {
  @is_too_short(part) or @is_strap_too_short(part) or @is_plate_too_small(part)
}

// A channel is at most twice as deep as it's wide, on the face that touches the object.
pub spec fn Job.is_too_deep(self) -> Bool {
  match @piece {
    :cap(cap) => cap.cover > (cap.wall_width + 0.125) * 2
    :liner(liner) => {
      side = liner.depth - (if liner.lip is none { 0 } else { liner.clearance })
      side > 0 and side > (liner.opening - liner.clearance * 2) * 2
    }
    :guard(_) => false
  }
}

// A cap's strap gains more in width than in depth, so only a liner's can be too deep by itself.
pub spec fn Job.is_too_deep_anywhere(self) -> Bool {
  :liner(liner) = @piece else return @is_too_deep()
  inset = @stock.thickness + 0.0625
  side = liner.depth - (if liner.lip is none { inset } else { liner.clearance })
  floor = liner.opening - liner.clearance * 2 - inset * 2
  @is_too_deep() or (@has_straps() and side > 0 and side > floor * 2)
}
