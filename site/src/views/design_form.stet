// The fields for the road, its banks, the soil and the truck.
import ../project { change_design }
import ../rules/design { BankAngle, Design, bank_slope }

pub view DesignForm(design: Design) {
  <section class="sheet" aria-labelledby="design-title">
    <header><h2 id="design-title">"Road, soil and truck"</h2></header>
    <div class="fields">
      <Field label="Width" unit="m" hint="edge to edge">
        <input
          type="number"
          step="0.1"
          min="1"
          max="20"
          aria-label="Width"
          value={design.width}
          on.change={change_design(it => it.width = value)}
        />
      </Field>
      <Field label="Grade" unit="%" hint="at the start; positive climbs">
        <input
          type="number"
          step="0.1"
          min="-25"
          max="25"
          aria-label="Grade"
          value={design.grade}
          on.change={change_design(it => it.grade = value)}
        />
      </Field>
      <Field label="Steepest climb" unit="%" hint="going from the start">
        <input
          type="number"
          step="0.1"
          placeholder="25"
          min="0"
          max="25"
          aria-label="Steepest climb"
          value={design.steepest_climb}
          on.change={change_design(it => it.steepest_climb = value)}
        />
      </Field>
      <Field label="Steepest descent" unit="%" hint="going from the start">
        <input
          type="number"
          step="0.1"
          placeholder="25"
          min="0"
          max="25"
          aria-label="Steepest descent"
          value={design.steepest_descent}
          on.change={change_design(it => it.steepest_descent = value)}
        />
      </Field>
      <Field label="Cut bank" unit="°" hint={as_ratio(design.cut_angle)}>
        <input
          type="number"
          step="0.1"
          min="10"
          max="85"
          aria-label="Cut bank"
          value={design.cut_angle}
          on.change={change_design(it => it.cut_angle = value)}
        />
      </Field>
      <Field label="Fill bank" unit="°" hint={as_ratio(design.fill_angle)}>
        <input
          type="number"
          step="0.1"
          min="10"
          max="85"
          aria-label="Fill bank"
          value={design.fill_angle}
          on.change={change_design(it => it.fill_angle = value)}
        />
      </Field>
      <Field label="Longest bank" unit="m" hint="a longer one gets a wall">
        <input
          type="number"
          step="0.1"
          placeholder="no limit"
          min="1"
          max="100"
          aria-label="Longest bank"
          value={design.longest_bank}
          on.change={change_design(it => it.longest_bank = value)}
        />
      </Field>
      <Field label="Shrinkage" unit="%" hint="when compacted">
        <input
          type="number"
          min="0"
          max="50"
          aria-label="Shrinkage"
          value={design.shrink}
          on.change={change_design(it => it.shrink = value)}
        />
      </Field>
      <Field label="Swell" unit="%" hint="when dug loose">
        <input
          type="number"
          min="0"
          max="100"
          aria-label="Swell"
          value={design.swell}
          on.change={change_design(it => it.swell = value)}
        />
      </Field>
      <Field label="Rock swell" unit="%" hint="blank follows the soil's swell">
        <input
          type="number"
          placeholder="as soil"
          min="0"
          max="100"
          aria-label="Rock swell"
          value={design.rock_swell}
          on.change={change_design(it => it.rock_swell = value)}
        />
      </Field>
      <Field label="Truck" unit="m³" hint="of loose soil">
        <input
          type="number"
          step="0.1"
          min="0.5"
          max="50"
          aria-label="Truck"
          value={design.truck}
          on.change={change_design(it => it.truck = value)}
        />
      </Field>
    </div>
  </section>
}

view Field(label: Str, unit: Str, hint: Str, children: view()) {
  <label>
    {label}
    <span class="input">children()<span class="muted">{unit}</span></span>
    <small>{hint}</small>
  </label>
}

// Banks are often specified as a run to a rise of 1, and the percentage compares with a side slope.
fn as_ratio(angle: BankAngle) -> Text {
  slope = F64(bank_slope(angle))
  "{(1000.0 / slope).to_fixed(2)} : 1, or {(slope / 10.0).to_fixed(1)}%"
}
