// What the table says under "least slack", whether of one scale or of a whole range.
import ./notation { time_text }
import ./timers { Nanos }

// The least slack that reaches the target, or the reason that there's none to give.
pub type Verdict = slack(Nanos) | over_cap | out_of_reach

pub fn Verdict.text(self) -> Text {
  match self {
    :slack(least) => time_text(least)
    :over_cap => "over the cap"
    :out_of_reach => "out of reach"
  }
}
