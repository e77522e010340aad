// A field for a measurement, which turns down anything that the plan couldn't hold exactly.
import unicode
import widgets/toasts
import ../rules/fixture { Name }
import ../rules/units { whole_number }

// `per_unit` is how many of the plan's own units make one of those shown.
pub table Unit | symbol: Str | per_unit: F64 | places: Size {
  metres       | "m"         | 10.0          | 1
  millimetres  | "mm"        | 1.0           | 0
  slope        | "%"         | 10.0          | 1
  percent      | "%"         | 1.0           | 0
  litres       | "L"         | 1.0           | 0
}

fn Unit.show(self, amount: Int) -> Text { (F64(amount) / @per_unit).to_fixed(@places) }

// `amount`, `low`, `high` and what's sent to `on.enter` are all in the plan's own units.
pub view Measure(label: Str, unit: Unit, amount: Int, low: Int, high: Int, on.enter: Int) {
  fn enter(typed: Str) {
    if whole_number(typed, unit.per_unit) is some(entered) and low <= entered <= high {
      on.enter(entered)
    } else {
      range = "from {unit.show(low)} to {unit.show(high)} {unit.symbol}"
      toasts.show("{label} has to be {range}, in steps of {unit.show(1)}.", kind: :warning)
    }
  }

  <label>
    <span>{label}</span>
    <span class="input">
      <input
        type="number"
        aria-label={label}
        min={unit.show(low)}
        max={unit.show(high)}
        step={unit.show(1)}
        value={unit.show(amount)}
        on.change={enter(value)}
      />
      <span>{unit.symbol}</span>
    </span>
  </label>
}

// A field for a name, which turns down a blank one.
pub view NameField(label: Str, name: Name, on.enter: Name) {
  fn enter(typed: Str) {
    entered = Name.of(unicode.trim(typed))
      else return toasts.show("{label} has to be a few words.", kind: :warning)
    on.enter(entered)
  }

  <label class="name">
    <span>{label}</span>
    <input value={Text(name)} maxlength="30" on.change={enter(value)}/>
  </label>
}

// Fields side by side, as many as fit.
pub view Fields(children: view()) {
  <div class="fields">children()</div>
}
