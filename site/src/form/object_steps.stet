// The steps about the customer's wall, recess or corner.
import ../drawing/corner_icon { CornerIcon }
import ../rules/inches { on_tape }
import ../rules/pieces { Corner }
import ../rules/questions { Clearance, DripSize, Drips, Rim }
import ../rules/shop { cap_slip }
import ../visit
import ./choice { Choice, Choices }
import ./measure_field { MeasureField }

pub view WallStep() {
  <p>
    "Measure the wall itself, and add nothing. We leave {on_tape(cap_slip)} on each side so the cap slips on."
  </p>
  <MeasureField measure={:wall_width} hint="Across the top, where it's widest, like 7 5/8"/>
  <MeasureField measure={:wall_length} hint="From end to end, like 8 ft 6"/>
}

pub view EdgesStep() {
  live cap = visit.given.cap

  <MeasureField measure={:cover} hint="Hold the tape on the wall, and measure down from the top"/>
  <Choices legend="Drip edges, to throw rain clear of the wall">
    for drips in Drips.all {
      <Choice
        group="drips"
        label={drips.label}
        is_chosen={@cap.drips == drips}
        on.choose={visit.give(:drips(drips))}
      />
    }
  </Choices>
  if @cap.drips != :neither {
    <Choices legend="Drip edge size">
      for size in DripSize.all {
        <Choice
          group="drip-size"
          label={on_tape(size.length)}
          is_chosen={@cap.drip_size == size}
          on.choose={visit.give(:drip_size(size))}
        />
      }
    </Choices>
  }
}

pub view OpeningStep() {
  <p>"Measure the recess itself, and take nothing off. We'll do that next."</p>
  <MeasureField measure={:opening} hint="From side to side, where it's narrowest, like 9 3/4"/>
  <MeasureField measure={:depth} hint="From the surface to the floor, where it's shallowest"/>
  <MeasureField measure={:recess_length} hint="From end to end, like 8 ft 6"/>
}

pub view ClearanceStep() {
  live liner = visit.given.liner

  <Choices legend="Clearance, so that it slides in">
    for clearance in Clearance.all {
      <Choice
        group="clearance"
        label={clearance.label}
        blurb="{on_tape(clearance.gap)} each side"
        is_chosen={@liner.clearance == clearance}
        on.choose={visit.give(:clearance(clearance))}
      />
    }
  </Choices>
  <Choices legend="At the rim">
    for rim in Rim.all {
      <Choice
        group="rim"
        label={rim.label}
        blurb={rim.blurb}
        is_chosen={@liner.rim == rim}
        on.choose={visit.give(:rim(rim))}
      />
    }
  </Choices>
  if @liner.rim == :lips {
    <MeasureField measure={:lip} hint="Along the surface, from the edge of the opening"/>
  }
}

pub view CornerStep() {
  <Choices legend="Seen from above">
    for corner in Corner.all {
      <Choice
        group="corner"
        label={corner.label}
        blurb="{180 - corner.angle.degrees}°"
        is_chosen={visit.given.guard.corner == corner}
        on.choose={visit.give(:corner(corner))}
      >
        <CornerIcon corner={corner}/>
      </Choice>
    }
  </Choices>
  if visit.shows_what_is_missing and visit.given.guard.corner is none {
    <p class="complaint" role="alert">"Please pick the kind of corner."</p>
  }
  <MeasureField measure={:corner_height} hint="As far up as it needs guarding, like 4 ft"/>
}

pub view WingsStep() {
  <p>"Face the corner, and measure along each wall from where they meet."</p>
  <MeasureField measure={:left_cover} hint="From the corner, to your left"/>
  <MeasureField measure={:right_cover} hint="From the corner, to your right"/>
}
