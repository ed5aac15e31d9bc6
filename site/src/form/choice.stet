// Radio buttons that are large enough for a thumb.

pub view Choices(legend: Str, children: view()) {
  <fieldset>
    <legend>{legend}</legend>
    <div class="tiles">children()</div>
  </fieldset>
}

// The children are the tile's picture. Tapping a default chooses it too, though nothing changes.
pub view Choice(
  group: HtmlName,
  label: Str,
  blurb: Str = "",
  is_chosen: Bool,
  on.choose,
  children: view() = view() {},
) {
  <label class="tile">
    <input
      type="radio"
      name={group}
      aria-label={label}
      aria-description={blurb}
      checked={is_chosen}
      on.change={on.choose()}
      on.click={if is_chosen { on.choose() }}
    />
    children()
    <strong>{label}</strong>
    if not blurb.is_empty() { <small>{blurb}</small> }
  </label>
}
