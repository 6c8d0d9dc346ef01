// How the screens write their figures.
import locale
import ../../share/plan { Part, Plan }

pub fn weight_share(plan: Plan, part: Part) -> Text {
  locale.percent(F64(part.weight) / F64(plan.total_weight()), max_decimals: 1)
}

pub fn margin_label(margin: Int) -> Text {
  match margin {
    0 => "Exact ties only"
    10 => "Within 1 percentage point"
    else => "Within {locale.number(F64(margin) / 10.0)} percentage points"
  }
}

pub fn percent(thousandths: Int) -> Text { locale.percent(F64(thousandths) / 1000.0, decimals: 1) }
