// The small pieces that several screens draw.
import ../../share/stage { Stage }

pub view StageBadge(stage: Stage, is_waiting: Bool) {
  <span
    class="badge"
    class.primary={is_waiting}
    class.success={stage is :agreed | :settled}
    class.warning={stage is :payment_due}
  >
    {stage.label}
  </span>
}

// A table's cell for someone, with their name as `children`, and their address if it was sent.
pub view NameCell(email: Text?, children: view()) {
  <div>
    children()
    if email is some(address) { <small class="name muted">{address}</small> }
  </div>
}

// An input and its label. If what's typed is refused, Stet puts the reason after the label, inside
// the div.
pub view Field(label: Str, ...input) {<div><label>{label} <input .../></label></div>}

// A field with its unit, which comes before the number if it's a currency.
pub view AmountField(label: Str, unit: Str, ...input) {
  <div>
    <label>
      {label}
      <span class="input">
        if unit == "$" { <span aria-hidden="true">{unit}</span> }
        <input inputmode="decimal" autocomplete="off" required .../>
        if unit != "$" { <span aria-hidden="true">{unit}</span> }
      </span>
    </label>
  </div>
}
