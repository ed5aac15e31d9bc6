// What could stop the shop from making a job.
part of job

pub type Snag =
  | short_flange(Part)
  | deep_channel
  | wide_blank
  | short_run
  | short_strap_flange(Part)
  | deep_strap
  | wide_strap
  | small_plate

pub fn Job.snags(self) -> List<Snag> {
  claim every part: Part { result.has(:short_flange(part)) == @is_too_short(part) }
  claim result.has(:deep_channel) == @is_too_deep()
  claim result.has(:wide_blank) == (@blank_length() > 48)
  claim result.has(:short_run) == (@metal_run() < 2)

  // A problem that the piece has isn't repeated for its strap.
  claim every part: Part {
    result.has(:short_strap_flange(part)) == (@is_strap_too_short(part) and not @is_too_short(part))
  }

  claim result.has(:deep_strap) == (@is_too_deep_anywhere() and not @is_too_deep())
  claim result.has(:wide_strap) == (@blank_length() <= 48 < @widest_blank())
  claim result.has(:small_plate) == any part: Part { @is_plate_too_small(part) }

  // So a job has none just when it can be made.
  claim result.is_empty() == @can_be_made()

  snags = @piece_snags() + @strap_snags() + @plate_snags()

  // A list that isn't empty has some snag, which one of the claims above then accounts for.
  prove snags.is_empty() or snags.has(snags[0])
  snags
}

fn Job.piece_snags(self) -> List<Snag> {
  claim every snag: Snag {
    result.has(snag) == match snag {
      :short_flange(part) => @is_too_short(part)
      :deep_channel => @is_too_deep()
      :wide_blank => @blank_length() > 48
      :short_run => @metal_run() < 2
      else => false
    }
  }

  short_parts = Part.all.filter(part => @has_short_flange(part))
  var snags = short_parts.map(part => Snag.short_flange(part))
  if @has_deep_channel() { snags.push(:deep_channel) }
  if @blank_length() > sheet_width { snags.push(:wide_blank) }
  if @metal_run() < least_length { snags.push(:short_run) }
  snags
}

fn Job.strap_snags(self) -> List<Snag> {
  claim every snag: Snag {
    result.has(snag) == match snag {
      :short_strap_flange(part) => @is_strap_too_short(part) and not @is_too_short(part)
      :deep_strap => @is_too_deep_anywhere() and not @is_too_deep()
      :wide_strap => @blank_length() <= 48 < @widest_blank()
      else => false
    }
  }

  short_parts = Part.all.filter(part => @has_short_strap(part) and not @has_short_flange(part))
  prove every part: Part {
    short_parts.has(part) == (@is_strap_too_short(part) and not @is_too_short(part))
  }

  var snags = short_parts.map(part => Snag.short_strap_flange(part))
  prove every part: Part {
    snags.has(:short_strap_flange(part)) == short_parts.has(part)
  }

  if @has_deep_channel_anywhere() and not @has_deep_channel() { snags.push(:deep_strap) }
  if @blank_length() <= sheet_width < @widest_blank() { snags.push(:wide_strap) }
  snags
}

fn Job.plate_snags(self) -> List<Snag> {
  claim every snag: Snag {
    result.has(snag) == (snag == :small_plate and any part: Part { @is_plate_too_small(part) })
  }

  if Part.all.any(part => @has_small_plate(part)) { [:small_plate] } else { [] }
}

// Each `has_` below looks for what the `is_too_` in its claim states. A name that ends in
// `anywhere` takes in the strap and the plate as well as the piece.
fn Job.has_short_flange(self, part: Part) -> Bool {
  claim result == @is_too_short(part)

  @piece.flanges().any(it => it.part == part and it.outside(@stock) < @stock.least_flange)
}

fn Job.has_short_strap(self, part: Part) -> Bool {
  claim result == @is_strap_too_short(part)

  strap = @strap() else return false
  strap.any(it => it.part == part and it.outside(@stock) < @stock.least_flange)
}

pub fn Job.has_small_plate(self, part: Part) -> Bool {
  claim result == @is_plate_too_small(part)

  plate = @plate() else return false
  [plate.width, plate.height].any(it => it.part == part and it.outside(@stock) < least_plate)
}

pub fn Job.has_short_flange_anywhere(self, part: Part) -> Bool {
  claim result == formulas.is_too_short_anywhere(self, part)

  proof formulas.shortness_agrees(self, part)
  @has_short_flange(part) or @has_short_strap(part) or @has_small_plate(part)
}

pub fn Job.has_deep_channel(self) -> Bool {
  claim result == @is_too_deep()

  @piece.spare_depth() is some(spare) and spare < 0
}

pub fn Job.has_deep_channel_anywhere(self) -> Bool {
  claim result == @is_too_deep_anywhere()

  @spare_depth() is some(spare) and spare < 0
}
