// The steps that every piece has, whatever it's for.
import icons { Icon }
import ../drawing/colors { metal_color, powder_color }
import ../rules/inches { in_decimal, to_float }
import ../rules/job { Color, Quantity }
import ../rules/questions { Coating, Place }
import ../rules/shop { Metal }
import ../visit
import ./choice { Choice, Choices }
import ./edge_note { EdgeNote }

pub view MetalStep() {
  live chosen = visit.given.stock

  <Choices legend="Metal">
    for metal in Metal.all {
      <Choice
        group="metal"
        label={metal.label}
        blurb={metal.blurb}
        is_chosen={@chosen.metal == metal}
        on.choose={visit.give(:metal(metal))}
      >
        <span class="swatch shiny" style.background-color={metal_color(metal)}></span>
      </Choice>
    }
  </Choices>
  <Choices legend="Thickness">
    for stock in @chosen.metal.stocks() {
      <Choice
        group="stock"
        label={stock.gauge}
        blurb={in_decimal(stock.thickness)}
        is_chosen={@chosen == stock}
        on.choose={visit.give(:stock(stock))}
      >
        <svg class="edge" viewBox="0 0 60 30" aria-hidden="true">
          height = to_float(stock.thickness) * 210.0
          <rect
            x="1"
            y={15.0 - height / 2.0}
            width="58"
            height={height}
            rx="2"
            fill={metal_color(stock.metal)}
          />
        </svg>
      </Choice>
    }
  </Choices>
  <p>"Thicker metal dents less. Try a few, and watch the picture: the fit stays put."</p>
  <div role="status">
    if visit.given.job() is some(job) { <EdgeNote job={job}/> }
  </div>
}

pub view PlaceStep() {
  <Choices legend="The piece will be">
    for place in Place.all {
      <Choice
        group="place"
        label={place.label}
        blurb={place.blurb}
        is_chosen={visit.given.place == place}
        on.choose={visit.give(:place(place))}
      >
        <Icon
          class="emblem"
          name={if place == :indoors { icons.sofa } else { icons.cloud_sun_rain }}
        />
      </Choice>
    }
  </Choices>
  if visit.shows_what_is_missing and visit.given.place is none {
    <p class="complaint" role="alert">"Please pick one."</p>
  }
}

pub view FinishStep() {
  <Choices legend="Finish">
    for coating in Coating.all {
      <Choice
        group="coating"
        label={coating.label}
        blurb={coating.blurb}
        is_chosen={visit.given.coating == coating}
        on.choose={visit.give(:coating(coating))}
      />
    }
  </Choices>
  if visit.given.coating == :powder {
    <Choices legend="Color">
      for color in Color.all {
        <Choice
          group="color"
          label={color.label}
          is_chosen={visit.given.color == color}
          on.choose={visit.give(:color(color))}
        >
          <span class="swatch" style.background-color={powder_color(color)}></span>
        </Choice>
      }
    </Choices>
  }
}

pub view CustomerStep() {
  <label>
    "Your name and phone"
    <input
      autocomplete="off"
      maxlength="80"
      value={visit.given.customer}
      on.input={visit.give(:customer(value))}
    />
  </label>
  <div class="quantity" role="group" aria-labelledby="quantity-label">
    <strong id="quantity-label">"How many, all just the same?"</strong>
    <QuantityButton label="One fewer" change={-1}><Icon name={icons.minus}/></QuantityButton>
    <output>{visit.given.quantity}</output>
    <QuantityButton label="One more" change={1}><Icon name={icons.plus}/></QuantityButton>
  </div>
  <label>
    "Anything else the shop should know?"
    <textarea
      maxlength="300"
      value={visit.given.note}
      on.input={visit.give(:note(value))}
    ></textarea>
  </label>
}

view QuantityButton(label: Str, change: Int, children: view()) {
  live next = Quantity.of(visit.given.quantity + change)

  <button
    type="button"
    class="chunky"
    aria-label={label}
    disabled={@next is none}
    on.click={if @next is some(quantity) { visit.give(:quantity(quantity)) }}
  >
    children()
  </button>
}
